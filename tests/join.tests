import wallgrid {
  Cell, Conflict, Corner, Flow, Grid, LengthMismatch, Side, Transform, keep_existing, refuse_corner,
  refuse_edge, use_incoming,
}
import ./drawing { draw, overlaid, slide }
import ./meeting { listen }
import ./samples { Arrow, Sample, block, hall, numbered }

test "every join of small grids matches putting their drawings side by side" {
  grid = numbered(each(0..3), each(0..3))
  other = numbered(each(0..3), each(0..3), series: 2)
  side = each(Side.all)
  if (if side.dx == 0 { grid.width != other.width } else { grid.height != other.height }) {
    expect grid.joined(other, side, keep_existing, keep_existing) fails LengthMismatch { .. }
    return
  }

  (ours, theirs) = match side {
    :north => (slide(draw(grid), 0, other.height), draw(other))
    :east => (draw(grid), slide(draw(other), grid.width, 0))
    :south => (draw(grid), slide(draw(other), 0, grid.height))
    :west => (slide(draw(grid), other.width, 0), draw(other))
  }

  expect draw(grid.joined(other, side, keep_existing, keep_existing)) == overlaid(theirs, ours)
  expect draw(grid.joined(other, side, use_incoming, use_incoming)) == overlaid(ours, theirs)
}

test "a rule is asked once about each place on the seam, from the existing grid" {
  grid = numbered(3, 2)
  other = numbered(each(0, 4), 2, series: 2)
  joined = listen(grid, :join(other, :west), keep_existing, keep_existing)
  for seam in joined.edge_questions {
    expect grid.edge(seam.at) == seam.existing
    expect other.edge(Cell(other.width, seam.at.cell.y).edge(:west)) == seam.incoming
  }

  expect joined.asked_edges() == [Cell(0, 0).edge(:west), Cell(0, 1).edge(:west)]
  expect joined.asked_corners() == [Corner(0, 0), Corner(0, 1), Corner(0, 2)]
}

// Its rules treat the two grids and the two directions differently, so a mix-up would show.
fn lopsided_join(grid: Sample, other: Sample, side: Side) -> Sample {
  grid.joined(
    other,
    side,
    seam => Arrow { ..seam.incoming, id: seam.existing.id, points_out: true },
    seam => seam.existing + seam.incoming,
  )
}

test "a rule gives the same answer however the grids are turned" {
  (grid, other) = (numbered(2, 2), numbered(2, 2, series: 2))
  (side, turn) = (each(Side.all), each(Transform.all))
  expect lopsided_join(grid.transformed(turn), other.transformed(turn), side.transformed(turn))
    == lopsided_join(grid, other, side).transformed(turn)
}

test "two halves join back together with nothing to settle" {
  grid = numbered(4, 3)
  cut = each(0..=4)
  (west, east) = (grid.cropped(Cell(0, 0), cut, 3), grid.cropped(Cell(cut, 0), 4 - cut, 3))
  expect west.joined(east, :east, refuse_edge, refuse_corner) == grid
  expect east.joined(west, :west, refuse_edge, refuse_corner) == grid
}

test "a grid with no width keeps its walls and pillars when a hall is joined to its west" {
  plan = block(0, 4).joined(hall(), :west, keep_existing, keep_existing)
  expect (plan.width, plan.height) == (4, 4)
  expect plan.edges().filter(edge => plan.edge(edge) == :wall) == plan.border(:east)
  expect plan.corners().filter(corner => plan.corner(corner) == true)
    == List.filled_by(5, y => Corner(4, y))
}

test "flows that meet head on can be averaged, or refused" {
  west = Grid.filled(1, 1, 0, Flow { outward: 3.0 }, 0)
  east = Grid.filled(1, 1, 0, Flow { outward: -1.0 }, 0)
  both = west.joined(
    east,
    :east,
    seam => Flow { outward: (seam.existing.outward + seam.incoming.outward) / 2.0 },
    refuse_corner,
  )
  expect both.edge(Cell(1, 0).edge(:west)) == Flow { outward: -1.0 }
  expect west.joined(east, :east, refuse_edge, refuse_corner) fails Conflict.edge(_)
}

expect numbered(3, 2)
  .joined(numbered(4, 2), :south, keep_existing, keep_existing) fails LengthMismatch {
    existing: 3,
    incoming: 4,
  }
