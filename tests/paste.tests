import wallgrid {
  Cell, Conflict, Corner, Edge, Flow, Grid, OutOfBounds, Passage, Side, keep_existing,
  refuse_corner, refuse_edge, use_incoming,
}
import ./drawing { draw, inside, overlaid, slide }
import ./meeting { listen }
import ./samples { numbered }

test "every paste into a small grid matches laying one drawing on another" {
  (x, y, width, height) = (each(-1..4), each(-1..4), each(0..4), each(0..3))
  var grid = numbered(3, 3)
  patch = numbered(width, height, series: 2)
  before = draw(grid)
  laid = slide(draw(patch), x, y)
  if not laid.all((point, _) => before.has(point)) {
    expect grid.paste(patch, Cell(x, y), keep_existing, use_incoming) fails OutOfBounds { .. }
    expect grid == numbered(3, 3)
    return
  }

  var overwritten = copy grid
  overwritten.paste(patch, Cell(x, y), use_incoming, use_incoming)
  grid.paste(patch, Cell(x, y), keep_existing, keep_existing)

  expect draw(grid) == overlaid(before, inside(laid))
  expect draw(overwritten) == overlaid(before, laid)
}

test "a rule is asked once about each place on the rim, looking into the patch" {
  before = numbered(4, 3)
  patch = numbered(2, 2, series: 2)
  pasted = listen(
    before,
    :paste(patch, Cell(1, 1)),
    use_incoming,
    seam => "{seam.existing} / {seam.incoming}",
  )
  for seam in pasted.edge_questions {
    expect before.edge(seam.at) == seam.existing
    expect patch.edge(Cell(seam.at.cell.x - 1, seam.at.cell.y - 1).edge(seam.at.side))
      == seam.incoming
  }

  (edges, corners) = (pasted.asked_edges(), pasted.asked_corners())
  expect edges.size == 8
    and Set.of(edges) == Set.of([
      Cell(1, 0).edge(:south),
      Cell(2, 0).edge(:south),
      Cell(3, 1).edge(:west),
      Cell(3, 2).edge(:west),
      Cell(1, 3).edge(:north),
      Cell(2, 3).edge(:north),
      Cell(0, 1).edge(:east),
      Cell(0, 2).edge(:east),
    ])
  expect corners.size == 8 and Set.of(corners).size == 8 and not corners.has(Corner(2, 2))
  expect pasted.grid.corner(Corner(3, 1)) == "1: 3, 1 / 2: 2, 0"
}

test "a rule's answer has the same meaning on every side of the patch" {
  var field = Grid.filled(3, 3, 0, Flow { outward: 1.0 }, 0)
  drain = Grid.filled(1, 1, 9, Flow { outward: 0.0 }, 0)
  field.paste(drain, Cell(1, 1), _ => Flow { outward: 5.0 }, refuse_corner)
  expect field.edge(Cell(1, 1).edge(each(:north, :east, :south, :west))) == Flow { outward: -5.0 }
}

test "a crop goes back where it came from with nothing to settle" {
  var grid = numbered(4, 3)
  grid.paste(grid.cropped(Cell(1, 1), 2, 2), Cell(1, 1), refuse_edge, refuse_corner)
  expect grid == numbered(4, 3)
}

test "a paste that's refused at its last edge or corner changes nothing" {
  before = Grid.filled(3, 3, "floor", Passage.open, false)
  var plan = copy before, room = Grid.filled(2, 2, "carpet", Passage.open, false)
  room.set_corner(Corner(2, 2), true)
  expect plan.paste(room, Cell(1, 0), refuse_edge, refuse_corner) fails Conflict.corner(Corner {
    x: 3,
    y: 2,
  })

  room.set_edge(Cell(1, 1).edge(:south), :wall)
  expect plan.paste(room, Cell(1, 0), refuse_edge, use_incoming) fails Conflict.edge(Edge {
    cell: Cell { x: 2, y: 2 },
    side: :north,
  })

  expect plan == before
}

test "a patch with no width or no height still has each place settled only once" {
  (width, height) = (each(0..3), each(0..3))
  patch = numbered(width, height, series: 2)
  pasted = listen(numbered(3, 3), :paste(patch, Cell(1, 1)), use_incoming, use_incoming)
  (edges, corners) = (pasted.edge_questions.size, pasted.corner_questions.size)

  is_flat = width == 0 or height == 0
  expect edges == if is_flat { width + height } else { 2 * (width + height) }
  expect corners == if is_flat { edges + 1 } else { edges }
}

test "a rule looks east across a patch with no width, and south across one with no height" {
  (line, at, side) = each(
    (numbered(0, 2, series: 2), Cell(each(0..=3), 1), Side.east),
    (numbered(2, 0, series: 2), Cell(1, each(0..=3)), Side.south),
  )
  pasted = listen(numbered(3, 3), :paste(line, at), use_incoming, use_incoming)
  expect pasted.asked_edges().map(edge => edge.side) == [side, side]
}

test "a one-way door that a rule puts on a line leads east or south" {
  var plan = Grid.filled(2, 2, "floor", Passage.open, false)
  plan.paste(Grid.filled(0, 1, "", Passage.wall, false), Cell(1, 0), _ => :exit_only, refuse_corner)
  plan.paste(Grid.filled(1, 0, "", Passage.wall, false), Cell(0, 1), _ => :exit_only, refuse_corner)
  expect Side.all.filter(side => plan.edge(Cell(0, 0).edge(side)) == :exit_only) == [:east, :south]
}
