// Lifting any set of cells out of a grid, and reading and turning the piece.

part of wallgrid

// A copy of some cells, with the four edges and four corners of each. Its positions count from the
// north-west of the smallest rectangle that holds it.
//
// `values` covers that rectangle, and has none wherever nothing belongs to the piece. So pieces are
// equal if their shapes and values are, and they turn as grids do.
pub type Piece<C: Owned + Copy, E: EdgeValue, K: Owned + Copy> {
  pub readonly width: Size,
  pub readonly height: Size,
  values: Grid<C?, E?, K?>,
} where values.width == width and values.height == height

Piece is Equal

// Returns a copy of these cells as a piece, and where its rectangle's north-west cell is in this
// grid. That's (0, 0) if there are no cells.
pub fn Grid.lifted(self, cells: Set<Cell>) -> (Piece<C, E, K>, Cell) fails OutOfBounds {
  if not cells.all(cell => @has_cell(cell)) { fail @out_of_bounds() }

  (at, width, height) = bounds(cells)
  values = Grid<C?, E?, K?>.filled_by(
    width,
    height,
    cell => @cell_of(cells, cell.shifted(at.x, at.y)),
    edge => @edge_of(cells, edge.shifted(at.x, at.y)),
    corner => @corner_of(cells, corner.shifted(at.x, at.y)),
  )

  (Piece { width, height, values }, at)
}

// The north-west cell, width and height of the smallest rectangle that holds these cells.
fn bounds(cells: Set<Cell>) -> (Cell, Size, Size) {
  if cells.is_empty() { return (Cell(0, 0), 0, 0) }

  var first = cells.key_at(0), last = first
  for cell in cells {
    first = Cell(min(first.x, cell.x), min(first.y, cell.y))
    last = Cell(max(last.x, cell.x), max(last.y, cell.y))
  }

  (first, last.x - first.x + 1, last.y - first.y + 1)
}

// These three return a copy of a value if it belongs to one of the cells.

fn Grid.cell_of(self, cells: Set<Cell>, cell: Cell) -> C? {
  if cells.has(cell) { some(@cell_at(cell)) } else { none }
}

fn Grid.edge_of(self, cells: Set<Cell>, edge: Edge) -> E? {
  if cells.has(edge.cell) or cells.has(edge.opposite().cell) { some(@edge_at(edge)) } else { none }
}

fn Grid.corner_of(self, cells: Set<Cell>, corner: Corner) -> K? {
  Corner { x, y } = corner
  is_owned = cells.has(Cell(x, y))
    or cells.has(Cell(x - 1, y))
    or cells.has(Cell(x, y - 1))
    or cells.has(Cell(x - 1, y - 1))
  if is_owned { some(@corner_at(corner)) } else { none }
}

// The piece's own cells, ready to pass to `outline`.
pub fn Piece.cells(self) -> Set<Cell> { @values.region(value => value is not none) }

pub fn Piece.has_cell(self, cell: Cell) -> Bool { @cell(cell) is not none }

pub fn Piece.has_edge(self, edge: Edge) -> Bool { @edge(edge) is not none }

pub fn Piece.has_corner(self, corner: Corner) -> Bool { @corner(corner) is not none }

// These three return none for whatever belongs to none of the piece's cells.

pub fn Piece.cell(self, cell: Cell) -> read C? { try @values.cell(cell) }

// Returns a copy of the value, as `edge.cell` sees it, even if only its neighbor is in the piece.
pub fn Piece.edge(self, edge: Edge) -> E? { try @values.edge(edge) }

pub fn Piece.corner(self, corner: Corner) -> read K? { try @values.corner(corner) }

// Returns a rotated or mirrored copy, as `Grid.transformed` does.
pub fn Piece.transformed(self, transform: Transform) -> Piece<C, E, K> {
  values = @values.transformed(transform)
  Piece { width: values.width, height: values.height, values }
}

// These three say where a position in this piece ends up in `transformed(transform)`.

pub fn Piece.cell_after(self, transform: Transform, cell: Cell) -> Cell {
  @values.cell_after(transform, cell)
}

pub fn Piece.edge_after(self, transform: Transform, edge: Edge) -> Edge {
  @values.edge_after(transform, edge)
}

pub fn Piece.corner_after(self, transform: Transform, corner: Corner) -> Corner {
  @values.corner_after(transform, corner)
}
