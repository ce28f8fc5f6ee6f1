// The terms in which claims say where a grid or a piece lies on another grid.

part of wallgrid

// These three give the value that's dx east and dy south of a position, however far away that is.
// So a grid that's placed at `at` has `shifted_cell(cell, -at.x, -at.y)` over a cell below it.

pub spec fn Grid.shifted_cell(self, cell: Cell, dx: Int, dy: Int) -> C? {
  (x, y) = (cell.x + dx, cell.y + dy)
  if 0 <= x < @width and 0 <= y < @height { @cell(Cell(x, y)) } else { none }
}

pub spec fn Grid.shifted_edge(self, edge: Edge, dx: Int, dy: Int) -> E? {
  (x, y) = (edge.cell.x + dx, edge.cell.y + dy)
  if -1 <= x <= @width and -1 <= y <= @height { @edge(Cell(x, y).edge(edge.side)) } else { none }
}

pub spec fn Grid.shifted_corner(self, corner: Corner, dx: Int, dy: Int) -> K? {
  (x, y) = (corner.x + dx, corner.y + dy)
  if 0 <= x <= @width and 0 <= y <= @height { @corner(Corner(x, y)) } else { none }
}

// These two do the same for a piece.

pub spec fn Piece.shifted_edge(self, edge: Edge, dx: Int, dy: Int) -> E? {
  (x, y) = (edge.cell.x + dx, edge.cell.y + dy)
  if -1 <= x <= @width and -1 <= y <= @height { @edge(Cell(x, y).edge(edge.side)) } else { none }
}

pub spec fn Piece.shifted_corner(self, corner: Corner, dx: Int, dy: Int) -> K? {
  (x, y) = (corner.x + dx, corner.y + dy)
  if 0 <= x <= @width and 0 <= y <= @height { @corner(Corner(x, y)) } else { none }
}

// These three say that what `inner` has at a position is also found in this grid, when its
// north-west cell is at `at`.

pub spec fn Grid.matches_cell(self, inner: Grid<C, E, K>, at: Cell, cell: Cell) -> Bool {
  not inner.has_cell(cell) or identical(inner.cell(cell), @cell(Cell(at.x + cell.x, at.y + cell.y)))
}

pub spec fn Grid.matches_edge(self, inner: Grid<C, E, K>, at: Cell, edge: Edge) -> Bool {
  not inner.has_edge(edge)
    or identical(
      inner.edge(edge),
      @edge(Cell(at.x + edge.cell.x, at.y + edge.cell.y).edge(edge.side)),
    )
}

pub spec fn Grid.matches_corner(self, inner: Grid<C, E, K>, at: Cell, corner: Corner) -> Bool {
  not inner.has_corner(corner)
    or identical(inner.corner(corner), @corner(Corner(at.x + corner.x, at.y + corner.y)))
}

// These two say whether a position is in line with one side of this grid, when it's placed at `at`.

spec fn Grid.has_edge_on(self, side: Side, at: Cell, edge: Edge) -> Bool {
  middle = edge.midpoint().relative_to(at)
  is_on_side(side, middle.x, middle.y, 2 * @width, 2 * @height)
}

spec fn Grid.has_corner_on(self, side: Side, at: Cell, corner: Corner) -> Bool {
  is_on_side(side, corner.x - at.x, corner.y - at.y, @width, @height)
}

spec fn is_on_side(side: Side, x: Int, y: Int, width: Int, height: Int) -> Bool {
  match side {
    :north => y == 0
    :east => x == width
    :south => y == height
    :west => x == 0
  }
}
