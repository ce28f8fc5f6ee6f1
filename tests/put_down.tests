import wallgrid {
  Cell, Conflict, Corner, Disagreement, Edge, Grid, OutOfBounds, Passage, Piece, refuse_corner,
  refuse_edge, use_incoming,
}
import ./samples { Plan, cells_by_bits, l_cells, numbered, walled_plan }

type Room = Piece<Int, Passage, Bool>

fn open_plan() -> Plan { Grid.filled(4, 4, 0, Passage.open, false) }

fn l_room() -> Room { walled_plan().lifted(l_cells()).0 }

data Questions { edges: List<Disagreement<Edge, Passage>>, corners: List<Corner> }

// Puts a room down with rules that keep what exists, and returns what they were asked.
fn put_and_listen(edit plan: Plan, room: Room, at: Cell) -> Questions {
  var edges = List<Disagreement<Edge, Passage>>(), corners = List<Corner>()
  plan.put_down(
    room,
    at,
    seam => {
      edges.push(seam)
      seam.existing
    },
    seam => {
      corners.push(seam.at)
      seam.existing
    },
  )

  Questions { edges, corners }
}

test "an L replaces its cells and the walls between them, and asks about the rest" {
  var plan = open_plan(), expected = open_plan()
  asked = put_and_listen(edit plan, l_room(), Cell(2, 0))
  expect asked.edges.size == 8 and asked.corners.size == 8
  expect asked.edges.has(Disagreement {
    at: Cell(3, 0).edge(:west),
    existing: :open,
    incoming: :entry_only,
  })

  expected.set_cell(Cell(2, 0), 11)
  expected.set_cell(Cell(2, 1), 21)
  expected.set_cell(Cell(3, 1), 22)
  expected.set_edge(Cell(2, 1).edge(:north), :wall)
  expected.set_edge(Cell(2, 1).edge(:east), :wall)
  expect plan == expected
}

test "the seam runs around a hole too, and the cell in it stays" {
  var plan = open_plan()
  (ring, _) = walled_plan().lifted(cells_by_bits(0b111_101_111, Cell(0, 0), 3, 3))
  asked = put_and_listen(edit plan, ring, Cell(0, 0))
  expect asked.edges.size == 16 and asked.corners.size == 16
  expect plan.cell(Cell(1, 1)) == 0
}

test "the corner where two cells touch is asked about once" {
  var plan = open_plan()
  (pair, _) = walled_plan().lifted(Set.of([Cell(0, 0), Cell(1, 1)]))
  asked = put_and_listen(edit plan, pair, Cell(0, 0))
  expect asked.edges.size == 8 and asked.corners.size == 7
}

test "a corner between four of a piece's cells is replaced without a question" {
  var plan = open_plan()
  (square, _) = walled_plan().lifted(cells_by_bits(0b11_11, Cell(0, 0), 2, 2))
  asked = put_and_listen(edit plan, square, Cell(0, 0))
  expect asked.edges.size == 8 and asked.corners.size == 8
  expect plan.corner(Corner(1, 1)) == true and not asked.corners.has(Corner(1, 1))
}

test "a piece that overhangs is refused before any rule is asked, however far away it is" {
  var plan = open_plan()
  far = each(Int.min_value(), -1, 3, Int.max_value())
  expect plan.put_down(
    l_room(),
    each(Cell(far, 0), Cell(0, far)),
    refuse_edge,
    refuse_corner,
  ) fails OutOfBounds { width: 4, height: 4 }
  expect plan == open_plan()
}

test "a piece that's refused at a corner changes nothing, though its edges were settled" {
  var plan = open_plan()
  expect plan.put_down(l_room(), Cell(2, 0), use_incoming, refuse_corner) fails Conflict.corner(_)
  expect plan == open_plan()
}

test "a piece goes back where it came from with nothing to settle" {
  var plan = walled_plan()
  plan.put_down(l_room(), Cell(1, 1), refuse_edge, refuse_corner)
  expect plan == walled_plan()
}

test "an empty piece goes anywhere, and changes nothing" {
  var plan = open_plan()
  (nothing, _) = walled_plan().lifted(Set())
  at = each(Cell(100, -100), Cell(1, 1), Cell(Int.min_value(), Int.max_value()))
  plan.put_down(nothing, at, refuse_edge, refuse_corner)
  expect plan == open_plan()
}

test "a full rectangle is asked about in the same order as its crop, and ends up the same" {
  (width, height, at) = (each(1..=4), each(1..=3), each(Cell(0, 0), Cell(1, 2)))
  source = numbered(5, 4, series: 2)
  cells = numbered(width, height).cells().map(cell => Cell(cell.x + 1, cell.y + 1))
  var put = numbered(5, 5), put_edges = List<Edge>(), put_corners = List<Corner>()
  put.put_down(
    source.lifted(Set.of(cells.reversed())).0,
    at,
    seam => {
      put_edges.push(seam.at)
      seam.incoming
    },
    seam => {
      put_corners.push(seam.at)
      seam.existing + seam.incoming
    },
  )

  var pasted = numbered(5, 5), pasted_edges = List<Edge>(), pasted_corners = List<Corner>()
  pasted.paste(
    source.cropped(Cell(1, 1), width, height),
    at,
    seam => {
      pasted_edges.push(seam.at)
      seam.incoming
    },
    seam => {
      pasted_corners.push(seam.at)
      seam.existing + seam.incoming
    },
  )

  expect put == pasted and put_edges == pasted_edges and put_corners == pasted_corners
}

test "a value that says \"no data\" replaces the grid's, and the notch is left alone" {
  blank = Grid<Int?, Passage?, Int?>.filled(3, 3, none, none, none)
  var field = Grid<Int?, Passage?, Int?>.filled(2, 2, 1, Passage.wall, 1)
  field.put_down(blank.lifted(l_cells()).0, Cell(0, 0), use_incoming, use_incoming)
  expect field.region(value => value is not none) == Set.of([Cell(1, 0)])
  expect field.edges().count(edge => field.edge(edge) is some(some(_))) == 2
  expect field.corners().filter(corner => field.corner(corner) is some(some(_))) == [Corner(2, 0)]
}
