import wallgrid { Cell, Corner, Side }

test "north is up, and east is to the right" {
  expect Side.all.map(side => Cell(5, 7).neighbor(side))
    == [Cell(5, 6), Cell(6, 7), Cell(5, 8), Cell(4, 7)]
}

test "four cells share a corner" {
  expect Cell(0, 0).corner(:south_east) == Corner(1, 1)
  expect Cell(1, 0).corner(:south_west) == Corner(1, 1)
  expect Cell(0, 1).corner(:north_east) == Corner(1, 1)
  expect Cell(1, 1).corner(:north_west) == Corner(1, 1)
}

test "an edge runs clockwise around its cell" {
  top = Cell(2, 3).edge(:north)
  expect top.start() == Corner(2, 3) and top.end() == Corner(3, 3)
}

test "the neighbor sees the same edge running the other way" {
  edge = Cell(2, -3).edge(each(Side.all))
  expect edge.opposite() != edge and edge.opposite().opposite() == edge
  expect edge.opposite().start() == edge.end() and edge.opposite().end() == edge.start()
}

test "turns of a side agree with each other" {
  side = each(Side.all)
  expect side.clockwise().counterclockwise() == side
  expect side.clockwise().clockwise() == side.opposite()
}
