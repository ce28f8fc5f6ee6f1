import wallgrid { Cell, Corner, Grid, Passage, Side, Transform }
import ./drawing { draw, turn }
import ./samples { numbered }

// y grows downward, as it does on the drawing.
fn moved(transform: Transform, x: Int, y: Int) -> (Int, Int) {
  match transform {
    :rotate_clockwise => (-y, x)
    :rotate_half => (-x, -y)
    :rotate_counterclockwise => (y, -x)
    :mirror_left_right => (-x, y)
    :mirror_top_bottom => (x, -y)
    :mirror_diagonal => (y, x)
    :mirror_antidiagonal => (-y, -x)
  }
}

test "a clockwise turn takes the top left room to the top right, with its door and pillar" {
  var plan = Grid.filled(3, 2, "floor", Passage.wall, false)
  plan.set_cell(Cell(0, 0), "hall")
  plan.set_edge(Cell(0, 0).edge(:south), :exit_only)
  plan.set_corner(Cell(0, 0).corner(:north_east), true)

  turned = plan.transformed(:rotate_clockwise)
  expect turned.width == 2 and turned.height == 3
  expect turned.cell(Cell(1, 0)) == "hall"
  expect turned.edge(Cell(1, 0).edge(:west)) == :exit_only
  expect turned.corner(Cell(1, 0).corner(:south_east)) == true
}

test "every transform of a small grid matches turning its drawing" {
  grid = numbered(each(0..=4), each(0..=4))
  transform = each(Transform.all)
  expect draw(grid.transformed(transform)) == turn(draw(grid), (x, y) => moved(transform, x, y))
}

test "four quarter turns restore everything" {
  grid = numbered(each(0..=4), each(0..=4))
  quarter = each(Transform.rotate_clockwise, Transform.rotate_counterclockwise)
  expect grid.transformed(quarter).transformed(quarter).transformed(quarter).transformed(quarter)
    == grid
}

test "a mirroring undoes itself, and every transform is undone by its inverse" {
  grid = numbered(each(0..=4), each(0..=4))
  transform = each(Transform.all)
  expect grid.transformed(transform).transformed(transform.inverse()) == grid
  if transform.name.starts_with("mirror") { expect transform.inverse() == transform }
}

test "a position can be followed through a transform" {
  grid = numbered(3, 2)
  expect grid.cell_after(:rotate_clockwise, Cell(2, 0)) == Cell(1, 2)
  expect grid.edge_after(:mirror_left_right, Cell(0, 1).edge(:west)) == Cell(2, 1).edge(:east)
  expect grid.corner_after(:rotate_half, Corner(0, 0)) == Corner(3, 2)

  (side, transform) = (each(Side.all), each(Transform.all))
  turned = side.transformed(transform)
  expect (turned.dx, turned.dy) == moved(transform, side.dx, side.dy)
}

test "a direction on a cell or a corner moves without turning" {
  var plan = Grid.filled(1, 1, Side.east, Passage.wall, Side.east)
  plan.set_edge(Cell(0, 0).edge(:east), :exit_only)
  turned = plan.transformed(:rotate_clockwise)
  expect turned.edge(Cell(0, 0).edge(:south)) == :exit_only
  expect turned.cell(Cell(0, 0)) == :east and turned.corner(Corner(0, 0)) == :east
  expect Side.east.transformed(:rotate_clockwise) == :south
}
