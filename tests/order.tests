// The order of a seam's questions and of an outline's edges. README.md promises little of it, but a
// rule with effects can tell, so a change to the package has to keep it.
import wallgrid { Cell, Corner, Filler, Passage, keep_existing, outline_loops }
import ./meeting { listen }
import ./samples { block, hall }

test "a paste asks about its rim side by side" {
  pasted = listen(hall(), :paste(block(2, 2), Cell(1, 1)), keep_existing, keep_existing)
  expect pasted.asked_edges() == [
    Cell(1, 0).edge(:south),
    Cell(2, 0).edge(:south),
    Cell(0, 1).edge(:east),
    Cell(0, 2).edge(:east),
    Cell(1, 3).edge(:north),
    Cell(2, 3).edge(:north),
    Cell(3, 1).edge(:west),
    Cell(3, 2).edge(:west),
  ]

  expect pasted.asked_corners().map(corner => (corner.x, corner.y))
    == [(1, 1), (2, 1), (3, 1), (3, 2), (3, 3), (1, 3), (2, 3), (1, 2)]
}

test "so does an L, whatever order its cells were listed in" {
  (room, _) = block(2, 2).lifted(Set.of([Cell(1, 1), Cell(0, 1), Cell(0, 0)]))
  put = listen(hall(), :put_down(room, Cell(1, 1)), keep_existing, keep_existing)
  expect put.asked_edges() == [
    Cell(1, 0).edge(:south),
    Cell(2, 1).edge(:south),
    Cell(0, 1).edge(:east),
    Cell(0, 2).edge(:east),
    Cell(1, 3).edge(:north),
    Cell(2, 3).edge(:north),
    Cell(2, 1).edge(:west),
    Cell(3, 2).edge(:west),
  ]

  expect put.asked_corners().map(corner => (corner.x, corner.y))
    == [(1, 1), (2, 1), (2, 2), (3, 2), (3, 3), (1, 3), (2, 3), (1, 2)]
}

test "a patch with no width is asked about from north to south" {
  pasted = listen(hall(), :paste(block(0, 2), Cell(4, 1)), keep_existing, keep_existing)
  expect pasted.asked_edges() == [Cell(3, 1).edge(:east), Cell(3, 2).edge(:east)]
  expect pasted.asked_corners() == [Corner(4, 1), Corner(4, 2), Corner(4, 3)]
}

test "a join on the north asks about the shared stretch from west to east" {
  spare = Filler { cell: 9, edge: Passage.open, corner: false }
  joined = listen(hall(), :join_at(block(3, 1), :north, -1, spare), keep_existing, keep_existing)
  expect joined.asked_edges() == [Cell(0, 0).edge(:north), Cell(1, 0).edge(:north)]
  expect joined.asked_corners() == [Corner(0, 0), Corner(1, 0), Corner(2, 0)]

  plan = joined.grid
  expect (plan.width, plan.height) == (5, 5)
  expect plan.cell(Cell(0, 0)) == 1 and plan.cell(Cell(1, 1)) == 0
  expect plan.region(number => number == 9).size == 6
}

test "loops follow the order of a region's cells" {
  [pair, single] =
    outline_loops(Set.of([Cell(1, 1), Cell(0, 0), Cell(2, 1)])) else panic("expected two loops")
  expect pair == [
    Cell(1, 1).edge(:north),
    Cell(2, 1).edge(:north),
    Cell(2, 1).edge(:east),
    Cell(2, 1).edge(:south),
    Cell(1, 1).edge(:south),
    Cell(1, 1).edge(:west),
  ]

  cell = Cell(0, 0)
  expect single == [cell.edge(:north), cell.edge(:east), cell.edge(:south), cell.edge(:west)]
}
