import wallgrid {
  Cell, Conflict, Corner, Disagreement, Grid, OutOfBounds, Passage, Piece, keep_existing,
  refuse_corner, refuse_edge, use_incoming,
}
import ./meeting { Outcome, listen }
import ./samples { cells_by_bits, hall, l_cells, mark_corner, numbered, walled_plan }

type Room = Piece<Int, Passage, Bool>

fn l_room() -> Room { walled_plan().lifted(l_cells()).0 }

fn put_in_hall(room: Room, at: Cell) -> Outcome<Int, Passage, Bool> {
  listen(hall(), :put_down(room, at), keep_existing, keep_existing)
}

test "an L replaces its cells and the walls between them, and asks about the rest" {
  put = put_in_hall(l_room(), Cell(2, 0))
  expect put.edge_questions.size == 8 and put.corner_questions.size == 8
  expect put.edge_questions.has(Disagreement {
    at: Cell(3, 0).edge(:west),
    existing: :open,
    incoming: :entry_only,
  })

  var expected = hall()
  expected.set_cell(Cell(2, 0), 11)
  expected.set_cell(Cell(2, 1), 21)
  expected.set_cell(Cell(3, 1), 22)
  expected.set_edge(Cell(2, 1).edge(:north), :wall)
  expected.set_edge(Cell(2, 1).edge(:east), :wall)
  expect put.grid == expected
}

test "the seam runs around a hole too, and the cell in it stays" {
  (ring, _) = walled_plan().lifted(cells_by_bits(0b111_101_111, Cell(0, 0), 3, 3))
  put = put_in_hall(ring, Cell(0, 0))
  expect put.edge_questions.size == 16 and put.corner_questions.size == 16
  expect put.grid.cell(Cell(1, 1)) == 0
}

test "the corner where two cells touch is asked about once" {
  (pair, _) = walled_plan().lifted(Set.of([Cell(0, 0), Cell(1, 1)]))
  put = put_in_hall(pair, Cell(0, 0))
  expect put.edge_questions.size == 8 and put.corner_questions.size == 7
}

test "a corner between four of a piece's cells is replaced without a question" {
  (square, _) = walled_plan().lifted(cells_by_bits(0b11_11, Cell(0, 0), 2, 2))
  put = put_in_hall(square, Cell(0, 0))
  expect put.edge_questions.size == 8 and put.corner_questions.size == 8
  expect put.grid.corner(Corner(1, 1)) == true and not put.asked_corners().has(Corner(1, 1))
}

test "a piece that overhangs is refused before any rule is asked, however far away it is" {
  var plan = hall()
  far = each(Int.min_value(), -1, 3, Int.max_value())
  expect plan.put_down(
    l_room(),
    each(Cell(far, 0), Cell(0, far)),
    refuse_edge,
    refuse_corner,
  ) fails OutOfBounds { width: 4, height: 4 }
  expect plan == hall()
}

test "a piece that's refused at a corner changes nothing, though its edges were settled" {
  var plan = hall()
  expect plan.put_down(l_room(), Cell(2, 0), use_incoming, refuse_corner) fails Conflict.corner(_)
  expect plan == hall()
}

test "a piece goes back where it came from with nothing to settle" {
  var plan = walled_plan()
  plan.put_down(l_room(), Cell(1, 1), refuse_edge, refuse_corner)
  expect plan == walled_plan()
}

test "an empty piece goes anywhere, and changes nothing" {
  var plan = hall()
  (nothing, _) = walled_plan().lifted(Set())
  at = each(Cell(100, -100), Cell(1, 1), Cell(Int.min_value(), Int.max_value()))
  plan.put_down(nothing, at, refuse_edge, refuse_corner)
  expect plan == hall()
}

test "a full rectangle is asked about in the same order as its crop, and ends up the same" {
  (width, height, at) = (each(1..=4), each(1..=3), each(Cell(0, 0), Cell(1, 2)))
  source = numbered(5, 4, series: 2)
  cells = numbered(width, height).cells().map(cell => Cell(cell.x + 1, cell.y + 1))
  piece = source.lifted(Set.of(cells.reversed())).0
  patch = source.cropped(Cell(1, 1), width, height)
  expect listen(numbered(5, 5), :put_down(piece, at), use_incoming, mark_corner)
    == listen(numbered(5, 5), :paste(patch, at), use_incoming, mark_corner)
}

test "a value that says \"no data\" replaces the grid's, and the notch is left alone" {
  blank = Grid<Int?, Passage?, Int?>.filled(3, 3, none, none, none)
  var field = Grid<Int?, Passage?, Int?>.filled(2, 2, 1, Passage.wall, 1)
  field.put_down(blank.lifted(l_cells()).0, Cell(0, 0), use_incoming, use_incoming)
  expect field.region(value => value is not none) == Set.of([Cell(1, 0)])
  expect field.edges().count(edge => field.edge(edge) is some(some(_))) == 2
  expect field.corners().filter(corner => field.corner(corner) is some(some(_))) == [Corner(2, 0)]
}
