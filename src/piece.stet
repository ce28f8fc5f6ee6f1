// Lifting any set of cells out of a grid, and reading and turning the piece.

part of wallgrid

// A copy of some cells, with the four edges and four corners of each. Its positions count from the
// north-west of the smallest rectangle that holds it.
//
// `values` covers that rectangle, and has none wherever nothing belongs to the piece. So pieces are
// equal if their shapes and values are, and they turn as grids do.
pub type Piece<C: Owned + Copy, E: EdgeValue, K: Owned + Copy> {
  pub readonly width: Size,
  pub readonly height: Size,
  values: Grid<C?, E?, K?>,
} where values.width == width and values.height == height

Piece is Equal

// Returns a copy of these cells as a piece, and where its rectangle's north-west cell is in this
// grid. That's (0, 0) if there are no cells.
pub fn Grid.lifted(self, cells: Set<Cell>) -> (Piece<C, E, K>, Cell) fails OutOfBounds {
  claim never panics
  claim succeeds == every cell in cells { @has_cell(cell) }
  claim if succeeds { @is_lifted_as(cells, result.0, result.1) }
  claim if succeeds { result.0.is_whole() and result.0.is_snug() }
  claim if succeeds and cells.is_empty() { result.1 == Cell(0, 0) }

  if not cells.all(cell => @has_cell(cell)) { fail @out_of_bounds() }

  (at, width, height) = bounds(cells)
  prove every cell in cells { @has_cell(cell) }
  prove @has_room(at, width, height)
  values = Grid<C?, E?, K?>.filled_by(
    width,
    height,
    cell => @cell_of(cells, cell.shifted(at.x, at.y)),
    edge => @edge_of(cells, edge.shifted(at.x, at.y)),
    corner => @corner_of(cells, corner.shifted(at.x, at.y)),
  )

  piece = Piece { width, height, values }
  proof copying_lifts_exactly(self, cells, piece, at)
  proof lifted_pieces_are_whole_and_snug(self, cells, piece, at)
  (piece, at)
}

// The north-west cell, width and height of the smallest rectangle that holds these cells.
fn bounds(cells: Set<Cell>) -> (Cell, Size, Size) {
  // This is true of any grid's cells, and makes the rectangle's width and height fit in a Size.
  require every cell in cells {
    0 <= cell.x < Size.largest() and 0 <= cell.y < Size.largest()
  }

  claim is_bounded_by(cells, result.0, result.1, result.2)
  claim if cells.is_empty() { result.0 == Cell(0, 0) }

  if cells.is_empty() { return (Cell(0, 0), 0, 0) }

  var first = cells.key_at(0), last = first
  for cell in cells {
    invariant first.x <= last.x and first.y <= last.y

    first = Cell(min(first.x, cell.x), min(first.y, cell.y))
    last = Cell(max(last.x, cell.x), max(last.y, cell.y))
  }

  (first, last.x - first.x + 1, last.y - first.y + 1)
}

// These three return a copy of a value if it belongs to one of the cells.

fn Grid.cell_of(self, cells: Set<Cell>, cell: Cell) -> C? {
  if cells.has(cell) { some(@cell_at(cell)) } else { none }
}

fn Grid.edge_of(self, cells: Set<Cell>, edge: Edge) -> E? {
  if cells.has(edge.cell) or cells.has(edge.opposite().cell) { some(@edge_at(edge)) } else { none }
}

fn Grid.corner_of(self, cells: Set<Cell>, corner: Corner) -> K? {
  Corner { x, y } = corner
  is_owned = cells.has(Cell(x, y))
    or cells.has(Cell(x - 1, y))
    or cells.has(Cell(x, y - 1))
    or cells.has(Cell(x - 1, y - 1))
  if is_owned { some(@corner_at(corner)) } else { none }
}

// The piece's own cells, ready to pass to `outline`.
pub fn Piece.cells(self) -> Set<Cell> {
  claim never panics
  claim every cell: Cell { result.has(cell) == @has_cell(cell) }

  @values.region(value => value is not none)
}

pub fn Piece.has_cell(self, cell: Cell) -> Bool { @cell(cell) is not none }

pub fn Piece.has_edge(self, edge: Edge) -> Bool { @edge(edge) is not none }

pub fn Piece.has_corner(self, corner: Corner) -> Bool { @corner(corner) is not none }

// These three return none for whatever belongs to none of the piece's cells.
//
// `cell` and `corner` are written the long way for a proof's sake. `try @values.cell(cell)` gives
// the same answers, but the claims of `filled_by` weren't proved for a closure that called that
// form, and `patch_for` passes it such closures.

pub fn Piece.cell(self, cell: Cell) -> read C? {
  if @values.has_cell(cell) and @values.cell_at(cell) is some(value) { value } else { none }
}

// Returns a copy of the value, as `edge.cell` sees it, even if only its neighbor is in the piece.
pub fn Piece.edge(self, edge: Edge) -> E? { try @values.edge(edge) }

pub fn Piece.corner(self, corner: Corner) -> read K? {
  if @values.has_corner(corner) and @values.corner_at(corner) is some(value) { value } else { none }
}

// Returns a rotated or mirrored copy, as `Grid.transformed` does.
pub fn Piece.transformed(self, transform: Transform) -> Piece<C, E, K> {
  claim never panics
  claim result.width == if transform.transposes { @height } else { @width }
  claim result.height == if transform.transposes { @width } else { @height }
  claim every cell: Cell {
    if @values.has_cell(cell) {
      identical(result.cell(@cell_after(transform, cell)), @cell(cell))
    }
  }

  claim every edge: Edge {
    if @values.has_edge(edge) {
      identical(
        result.edge(@edge_after(transform, edge)),
        if transform.is_mirroring() { @edge(edge).mirrored() } else { @edge(edge) },
      )
    }
  }

  claim every corner: Corner {
    if @values.has_corner(corner) {
      identical(result.corner(@corner_after(transform, corner)), @corner(corner))
    }
  }

  claim if @is_whole() { result.is_whole() }
  claim if @is_snug() { result.is_snug() }

  values = @values.transformed(transform)
  turned = Piece { width: values.width, height: values.height, values }
  proof turning_keeps_a_piece_whole_and_snug(self, transform, turned)
  turned
}

// These three say where a position in this piece ends up in `transformed(transform)`.

pub fn Piece.cell_after(self, transform: Transform, cell: Cell) -> Cell {
  @values.cell_after(transform, cell)
}

pub fn Piece.edge_after(self, transform: Transform, edge: Edge) -> Edge {
  @values.edge_after(transform, edge)
}

pub fn Piece.corner_after(self, transform: Transform, corner: Corner) -> Corner {
  @values.corner_after(transform, corner)
}

// The rest of this file is the terms that the claims about pieces use.

// Whether the piece has exactly these cells of this grid, with their edges and corners, and its
// rectangle is the smallest that holds them and lay at `at`.
pub spec fn Grid.is_lifted_as(self, cells: Set<Cell>, piece: Piece<C, E, K>, at: Cell) -> Bool {
  @has_room(at, piece.width, piece.height)
    and is_bounded_by(cells, at, piece.width, piece.height)
    and (every cell: Cell { @lifts_cell(cells, piece, at, cell) })
    and (every edge: Edge { @lifts_edge(piece, at, edge) })
    and every corner: Corner { @lifts_corner(piece, at, corner) }
}

pub spec fn Grid.lifts_cell(
  self,
  cells: Set<Cell>,
  piece: Piece<C, E, K>,
  at: Cell,
  cell: Cell,
) -> Bool {
  (x, y) = (at.x + cell.x, at.y + cell.y)
  is_chosen = 0 <= x < @width and 0 <= y < @height and cells.has(Cell(x, y))
  identical(piece.cell(cell), if is_chosen { @cell(Cell(x, y)) } else { none })
}

pub spec fn Grid.lifts_edge(self, piece: Piece<C, E, K>, at: Cell, edge: Edge) -> Bool {
  identical(
    piece.edge(edge),
    if piece.cells_along(Cell(0, 0), edge) > 0 { @shifted_edge(edge, at.x, at.y) } else { none },
  )
}

pub spec fn Grid.lifts_corner(self, piece: Piece<C, E, K>, at: Cell, corner: Corner) -> Bool {
  identical(
    piece.corner(corner),
    if piece.cells_around(Cell(0, 0), corner) > 0 {
      @shifted_corner(corner, at.x, at.y)
    } else {
      none
    },
  )
}

// Whether this is the smallest rectangle that holds the cells.
pub spec fn is_bounded_by(cells: Set<Cell>, at: Cell, width: Int, height: Int) -> Bool {
  if cells.is_empty() { return width == 0 and height == 0 }
  (every cell in cells { 0 <= cell.x - at.x < width and 0 <= cell.y - at.y < height })
    and (any cell in cells { cell.x == at.x })
    and (any cell in cells { cell.y == at.y })
    and (any cell in cells { cell.x == at.x + width - 1 })
    and any cell in cells { cell.y == at.y + height - 1 }
}

// These two are true of every piece, since `lifted` and `transformed` are the only ways to get one.
// As the type's claims, they would make every importer prove the package again for its own types.

// Whether it has the edges and corners of its cells, and no others.
pub spec fn Piece.is_whole(self) -> Bool {
  (every edge: Edge { @has_edge(edge) == (@cells_along(Cell(0, 0), edge) > 0) })
    and every corner: Corner {
      @has_corner(corner) == (@cells_around(Cell(0, 0), corner) > 0)
    }
}

// Whether no smaller rectangle would hold it.
pub spec fn Piece.is_snug(self) -> Bool {
  (@width == 0 and @height == 0) or every side: Side {
    any cell: Cell { @has_cell_against(side, cell) }
  }
}

// Whether this is one of the piece's cells, and is against that side of its rectangle.
pub spec fn Piece.has_cell_against(self, side: Side, cell: Cell) -> Bool {
  @has_cell(cell) and is_on_side(side, cell.x, cell.y, @width - 1, @height - 1)
}

// These two count the piece's cells that meet at an edge or a corner, when it's placed at `at`.

pub spec fn Piece.cells_along(self, at: Cell, edge: Edge) -> Int {
  (x, y) = (edge.cell.x - at.x, edge.cell.y - at.y)
  Int(@covers(x, y)) + Int(@covers(x + edge.side.dx, y + edge.side.dy))
}

pub spec fn Piece.cells_around(self, at: Cell, corner: Corner) -> Int {
  (x, y) = (corner.x - at.x, corner.y - at.y)
  Int(@covers(x, y)) + Int(@covers(x - 1, y)) + Int(@covers(x, y - 1)) + Int(@covers(x - 1, y - 1))
}

// Whether the piece has this cell, however far away that is.
pub spec fn Piece.covers(self, x: Int, y: Int) -> Bool {
  0 <= x < @width and 0 <= y < @height and @has_cell(Cell(x, y))
}
