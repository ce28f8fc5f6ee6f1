// Lemmas about turning a piece.

part of wallgrid

// Whether `turned` has a cell, an edge or a corner just where this piece's end up.
spec fn Piece.turns_into(self, transform: Transform, turned: Piece<C, E, K>) -> Bool {
  turned.width == (if transform.transposes { @height } else { @width })
    and turned.height == (if transform.transposes { @width } else { @height })
    and (every cell: Cell {
      if @values.has_cell(cell) {
        turned.has_cell(@cell_after(transform, cell)) == @has_cell(cell)
      }
    })
    and (every edge: Edge {
      if @values.has_edge(edge) {
        turned.has_edge(@edge_after(transform, edge)) == @has_edge(edge)
      }
    })
    and every corner: Corner {
      if @values.has_corner(corner) {
        turned.has_corner(@corner_after(transform, corner)) == @has_corner(corner)
      }
    }
}

proof fn turning_keeps_a_piece_whole_and_snug<C: Owned + Copy, E: EdgeValue, K: Owned + Copy>(
  piece: Piece<C, E, K>,
  transform: Transform,
  turned: Piece<C, E, K>,
) {
  require piece.turns_into(transform, turned)
  claim if piece.is_whole() { turned.is_whole() }
  claim if piece.is_snug() { turned.is_snug() }

  spec back = transform.inverse()
  prove every x in -2..=turned.width + 1, y in -2..=turned.height + 1 {
    turned.covers(x, y) == piece.has_cell(turned.cell_after(back, Cell(x, y)))
  }

  if piece.is_whole() {
    prove every edge: Edge {
      turned.has_edge(edge) == (turned.cells_along(Cell(0, 0), edge) > 0)
    } by {
      if turned.values.has_edge(edge) {
        spec from = turned.edge_after(back, edge)
        prove piece.edge_after(transform, from) == edge and piece.values.has_edge(from)
        prove turned.has_edge(edge) == piece.has_edge(from)
        prove from.opposite().cell == turned.cell_after(back, edge.opposite().cell)
        prove turned.cells_along(Cell(0, 0), edge) == piece.cells_along(Cell(0, 0), from)
      }
    }

    prove every corner: Corner {
      turned.has_corner(corner) == (turned.cells_around(Cell(0, 0), corner) > 0)
    } by {
      if turned.values.has_corner(corner) {
        spec from = turned.corner_after(back, corner)
        prove piece.corner_after(transform, from) == corner and piece.values.has_corner(from)
        prove turned.has_corner(corner) == piece.has_corner(from)
        prove turned.cells_around(Cell(0, 0), corner) == piece.cells_around(Cell(0, 0), from)
      }
    }
  }

  if piece.is_snug() and (piece.width > 0 or piece.height > 0) {
    prove every side: Side {
      any cell: Cell { turned.has_cell_against(side, cell) }
    } by {
      prove any cell: Cell { piece.has_cell_against(side.transformed(back), cell) }
    }
  }
}

// Whether `moved` is where this grid's `cells` end up.
internal spec fn Grid.moves_cells(
  self,
  transform: Transform,
  cells: Set<Cell>,
  moved: Set<Cell>,
) -> Bool {
  every cell: Cell {
    if @has_cell(cell) { moved.has(@cell_after(transform, cell)) == cells.has(cell) }
  }
}

// The north-west cell of a rectangle in this grid, after a transform.
internal spec fn Grid.rectangle_after(
  self,
  transform: Transform,
  at: Cell,
  width: Size,
  height: Size,
) -> Cell {
  if not @has_room(at, width, height) { return at }
  (x, y) = transform.point(at.x, at.y, @width - width, @height - height)
  Cell(x, y)
}

// This is all that `Grid.transformed` claims.
internal spec fn Grid.turns_into(self, transform: Transform, turned: Grid<C, E, K>) -> Bool {
  turned.width == (if transform.transposes { @height } else { @width })
    and turned.height == (if transform.transposes { @width } else { @height })
    and (every cell: Cell {
      if @has_cell(cell) {
        identical(turned.cell(@cell_after(transform, cell)), @cell(cell))
      }
    })
    and (every edge: Edge {
      if @edge(edge) is some(value) {
        identical(
          turned.edge(@edge_after(transform, edge)),
          some(if transform.is_mirroring() { value.mirrored() } else { value }),
        )
      }
    })
    and every corner: Corner {
      if @has_corner(corner) {
        identical(turned.corner(@corner_after(transform, corner)), @corner(corner))
      }
    }
}

internal proof fn turning_a_lift_gives_a_lift<C: Owned + Copy, E: EdgeValue, K: Owned + Copy>(
  grid: Grid<C, E, K>,
  cells: Set<Cell>,
  piece: Piece<C, E, K>,
  at: Cell,
  transform: Transform,
  turned: Grid<C, E, K>,
  moved: Set<Cell>,
  turned_piece: Piece<C, E, K>,
) {
  require grid.is_lifted_as(cells, piece, at), piece.is_whole()
  require grid.turns_into(transform, turned), grid.moves_cells(transform, cells, moved)
  require every cell in moved { turned.has_cell(cell) }
  require piece.values.turns_into(transform, turned_piece.values),
    turned_piece.is_whole(),
    turned_piece.is_snug()

  spec to = grid.rectangle_after(transform, at, piece.width, piece.height)

  claim turned.is_lifted_as(moved, turned_piece, to)

  spec back = transform.inverse()
  prove turned.has_room(to, turned_piece.width, turned_piece.height)
  prove every cell: Cell { turned.lifts_cell(moved, turned_piece, to, cell) } by {
    if 0 <= to.x + cell.x < turned.width and 0 <= to.y + cell.y < turned.height {
      spec local = turned_piece.cell_after(back, cell)
      spec source = local.shifted(at.x, at.y)
      prove piece.cell_after(transform, local) == cell
      prove grid.cell_after(transform, source) == cell.shifted(to.x, to.y)
      prove grid.lifts_cell(cells, piece, at, local)
    }
  }

  prove every edge: Edge { turned.lifts_edge(turned_piece, to, edge) } by {
    if turned_piece.has_edge(edge) {
      spec local = turned_piece.edge_after(back, edge)
      spec source = local.shifted(at.x, at.y)
      prove piece.edge_after(transform, local) == edge and piece.values.has_edge(local)
      prove grid.edge_after(transform, source) == edge.shifted(to.x, to.y)
      prove grid.has_edge(source) and piece.has_edge(local)
      prove identical(piece.edge(local), grid.edge(source))
      prove identical(turned_piece.edge(edge), turned.edge(edge.shifted(to.x, to.y)))
    }
  }

  prove every corner: Corner { turned.lifts_corner(turned_piece, to, corner) } by {
    if turned_piece.has_corner(corner) {
      spec local = turned_piece.corner_after(back, corner)
      spec source = local.shifted(at.x, at.y)
      prove piece.corner_after(transform, local) == corner and piece.values.has_corner(local)
      prove grid.corner_after(transform, source) == corner.shifted(to.x, to.y)
      prove grid.lifts_corner(piece, at, local)
    }
  }

  a_snug_piece_bounds_its_cells(turned, moved, turned_piece, to)
}

proof fn a_snug_piece_bounds_its_cells<C: Owned + Copy, E: EdgeValue, K: Owned + Copy>(
  grid: Grid<C, E, K>,
  cells: Set<Cell>,
  piece: Piece<C, E, K>,
  at: Cell,
) {
  require grid.has_room(at, piece.width, piece.height), piece.is_snug()
  require every cell in cells { grid.has_cell(cell) }
  require every cell: Cell { grid.lifts_cell(cells, piece, at, cell) }
  claim is_bounded_by(cells, at, piece.width, piece.height)

  prove every cell in cells {
    0 <= cell.x - at.x < piece.width and 0 <= cell.y - at.y < piece.height
  } by {
    prove grid.lifts_cell(cells, piece, at, cell.shifted(-at.x, -at.y))
  }

  if piece.width > 0 or piece.height > 0 {
    prove any cell: Cell { piece.has_cell_against(:north, cell) }
    prove any cell: Cell { piece.has_cell_against(:east, cell) }
    prove any cell: Cell { piece.has_cell_against(:south, cell) }
    prove any cell: Cell { piece.has_cell_against(:west, cell) }
  }
}
