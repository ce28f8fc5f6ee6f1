import wallgrid { Cell, Corner, Diagonal, Grid, OutOfBounds, Passage, Side }
import ./samples { Arrow, Extent, Near, numbered }

test "a one-way door is an exit on one side and an entry on the other" {
  var plan = Grid.filled(2, 1, "floor", Passage.wall, 0)
  plan.set_edge(Cell(1, 0).edge(:west), :exit_only)
  expect plan.edge(Cell(1, 0).edge(:west)) == :exit_only
  expect plan.edge(Cell(0, 0).edge(:east)) == :entry_only
}

test "a filled grid's edge value is the one that's seen looking east or south" {
  plan = Grid.filled(1, 1, "floor", Passage.exit_only, 0)
  expect Side.all.filter(side => plan.edge(Cell(0, 0).edge(side)) == :exit_only) == [:east, :south]
}

test "both cells see an edge that either one set" (
  width: Extent,
  height: Extent,
  x: Near,
  y: Near,
  side: Side,
  arrow: Arrow,
) {
  var grid = numbered(width, height)
  edge = Cell(x, y).edge(side)
  if grid.has_corner(edge.start()) and grid.has_corner(edge.end()) {
    grid.set_edge(edge, arrow)
    expect grid.edge(edge) == arrow and grid.edge(edge.opposite()) == arrow.reversed()
  } else {
    expect grid.set_edge(edge, arrow) fails OutOfBounds { .. }
    expect grid.edge(edge) is none and grid == numbered(width, height)
  }
}

test "a corner is shared by the cells around it" {
  var grid = numbered(2, 2)
  grid.set_corner(Cell(0, 0).corner(:south_east), "pillar")
  expect grid.corner(Cell(1, 1).corner(:north_west)) == "pillar"
  expect Diagonal.all.count(way => grid.corner(Cell(1, 0).corner(way)) == "pillar") == 1
}

test "cells and corners can be changed in place" {
  var grid = numbered(3, 2)
  grid.set_cell(Cell(2, 1), 40)
  if edit grid.cell(Cell(2, 1)) is some(number) { number += 2 }
  if edit grid.corner(Corner(3, 2)) is some(label) { label.add("!") }
  expect grid.cell(Cell(2, 1)) == 42 and grid.corner(Corner(3, 2)) == "1: 3, 2!"
}

test "nothing is found or set outside the grid, however far away" {
  var grid = numbered(3, 2)
  far = each(Int.min_value(), -2, 4, Int.max_value())
  cell = each(Cell(far, 0), Cell(0, far))
  edge = cell.edge(each(Side.all))
  corner = Corner(cell.x, cell.y)
  expect grid.cell(cell) is none and grid.edge(edge) is none and grid.corner(corner) is none
  expect grid.set_cell(cell, 0) fails OutOfBounds { width: 3, height: 2 }
  expect grid.set_edge(edge, Arrow {
    id: 0,
    points_out: true,
    points_right: true,
  }) fails OutOfBounds { .. }

  expect grid.set_corner(corner, "") fails OutOfBounds { .. }
  expect grid == numbered(3, 2)
}

test "a grid with no width is a line of edges and corners" {
  line = numbered(0, 2)
  expect line.cell(Cell(0, 0)) is none
  expect line.has_edge(Cell(0, 1).edge(:west)) and line.has_corner(Corner(0, 2))
}
