// Compares a join at an offset with laying two drawings on a sheet, and with the plain join.
import wallgrid { Filler, Grid, OutOfBounds, Side }
import ./drawing { Drawing, disputed, draw, overlaid, settled, slide }
import ./meeting { listen }
import ./samples { Arrow, Sample, mark_corner, mark_edge, numbered, speckled }

// No sample has any of these values.
fn spare() -> Filler<Int, Arrow, Text> {
  Filler {
    cell: -1,
    edge: Arrow { id: -1, points_out: true, points_right: false },
    corner: "spare",
  }
}

// Moves the marks to the sheet's origin, and fills the gaps in the smallest rectangle around them.
fn framed(drawing: Drawing) -> Drawing {
  (xs, ys) =
    (drawing.map((point, _) => point.0).sorted(), drawing.map((point, _) => point.1).sorted())
  (width, height) = ((xs[xs.size - 1] - xs[0]) / 2, (ys[ys.size - 1] - ys[0]) / 2)
  sheet = draw(Grid.filled(width, height, spare().cell, spare().edge, spare().corner))
  overlaid(sheet, slide(drawing, -xs[0] / 2, -ys[0] / 2))
}

// The grids touch wherever both drawings have a mark, and that's the seam.
fn expect_as_drawn(grid: Sample, other: Sample, side: Side, offset: Int) {
  ours = draw(grid)
  theirs = match side {
    :north => slide(draw(other), offset, -other.height)
    :east => slide(draw(other), grid.width, offset)
    :south => slide(draw(other), offset, grid.height)
    :west => slide(draw(other), -other.width, offset)
  }

  if not theirs.any((point, _) => ours.has(point)) {
    expect grid.joined_at(other, side, offset, spare(), mark_edge, mark_corner) fails OutOfBounds {
      ..,
    }

    return
  }

  outcome = listen(grid, :join_at(other, side, offset, spare()), mark_edge, mark_corner)
  asked = outcome.asked_edges()
      .map(edge => (2 * edge.cell.x + 1 + side.dx, 2 * edge.cell.y + 1 + side.dy))
    + outcome.asked_corners().map(corner => (2 * corner.x, 2 * corner.y))
  expect draw(outcome.grid) == framed(settled(ours, theirs))
  expect asked.sorted() == disputed(ours, theirs).sorted()
  expect outcome.edge_questions.all(
    seam => seam.at.side == side and grid.edge(seam.at) == seam.existing
  )
}

test "every join of small grids, at every offset, matches their drawings" {
  grid = numbered(each(0..3), each(0..3))
  other = numbered(each(0..3), each(0..3), series: 2)
  for side in Side.all {
    for offset in -3..=3 { expect_as_drawn(grid, other, side, offset) }
  }
}

type Length = Int where 0 <= it <= 12
type Offset = Int where -13 <= it <= 13

test "a seam that only partly agrees is settled as a drawing's is" (
  size: (Length, Length),
  other_size: (Length, Length),
  side: Side,
  offset: Offset,
  seed: u64,
) {
  other = speckled(other_size.0, other_size.1, seed +% 3)
  expect_as_drawn(speckled(size.0, size.1, seed), other, side, offset)
}

test "all of a long seam is settled" {
  expect_as_drawn(speckled(2, 1200, 1), speckled(1, 1150, 4), each(:east, :west), each(-50, 100))
}

test "equally long sides at offset 0 give the plain join, and the same questions" (
  length: Length,
  depths: (Length, Length),
  side: Side,
  seed: u64,
) {
  (grid, other) = if side is :east | :west {
    (speckled(depths.0, length, seed), speckled(depths.1, length, seed +% 3))
  } else {
    (speckled(length, depths.0, seed), speckled(length, depths.1, seed +% 3))
  }

  expect listen(grid, :join_at(other, side, 0, spare()), mark_edge, mark_corner)
    == listen(grid, :join(other, side), mark_edge, mark_corner)
}
