// Grids far larger than the other tests draw, with seams that only partly agree.
import wallgrid { Cell, Side, Transform }
import ./samples { mark_corner, mark_edge, speckled }
import ./seam_drawn { joins_as_drawn, pastes_as_drawn }

test "a paste settles all of a long seam" {
  (width, height) = each((70, 50), (1100, 1), (1, 1100), (1100, 0), (0, 1100))
  expect pastes_as_drawn(width, height, 1)
}

test "a join settles all of a long seam" { expect joins_as_drawn(1100, 1, each(Side.all), 1) }

// The proofs say nothing about a call that takes too long.
test "a large grid can be cut up, turned and put back together" {
  grid = speckled(300, 200, 1)
  transform = each(Transform.rotate_clockwise, Transform.mirror_antidiagonal)
  west = grid.cropped(Cell(0, 0), 120, 200)
  east = grid.cropped(Cell(120, 0), 180, 200)
  var whole = west.transformed(transform)
    .joined(east.transformed(transform), Side.east.transformed(transform), mark_edge, mark_corner)
    .transformed(transform.inverse())
  whole.paste(east, Cell(120, 0), mark_edge, mark_corner)
  expect whole == grid
}
