import wallgrid { Cell, Corner, Edge, Grid, outline }
import ./drawing { draw }
import ./samples { numbered }

test "each cell, edge and corner is listed once" {
  grid = numbered(each(0..4), each(0..4))
  points = grid.cells().map(cell => (2 * cell.x + 1, 2 * cell.y + 1))
    + grid.edges().map(edge => (edge.start().x + edge.end().x, edge.start().y + edge.end().y))
    + grid.corners().map(corner => (2 * corner.x, 2 * corner.y))
  expect points.sorted() == draw(grid).keys().sorted()
}

test "positions are listed as filled_by asks for them" {
  var cells = List<Cell>(), edges = List<Edge>(), corners = List<Corner>()
  grid = Grid.filled_by(
    3,
    2,
    cell => {
      cells.push(cell)
      0
    },
    edge => {
      edges.push(edge)
      false
    },
    corner => {
      corners.push(corner)
      0
    },
  )

  expect cells == grid.cells() and edges == grid.edges() and corners == grid.corners()
}

test "a region is the cells whose values match" {
  expect numbered(3, 2).region(number => number % 10 == 2) == Set.of([Cell(2, 0), Cell(2, 1)])
}

test "a border is listed looking out" {
  expect numbered(3, 2).border(:east) == [Cell(2, 0).edge(:east), Cell(2, 1).edge(:east)]
  expect numbered(1, 2).border(:north) == [Cell(0, 0).edge(:north)]
}

test "the outline of a whole grid is its four borders" {
  grid = numbered(each(1..4), each(1..4))
  borders = grid.border(:north) + grid.border(:east) + grid.border(:south) + grid.border(:west)
  expect Set.of(outline(grid.region(_ => true))) == Set.of(borders)
}
