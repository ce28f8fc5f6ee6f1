// Lemmas about pieces, which only proofs use.

part of wallgrid

// Only edges that face east or south are copied, and the others follow from their opposites.
proof fn copying_lifts_exactly<C: Owned + Copy, E: EdgeValue, K: Owned + Copy>(
  grid: Grid<C, E, K>,
  cells: Set<Cell>,
  piece: Piece<C, E, K>,
  at: Cell,
) {
  require grid.has_room(at, piece.width, piece.height),
    is_bounded_by(cells, at, piece.width, piece.height)
  require every cell: Cell {
    if piece.values.has_cell(cell) {
      identical(piece.values.cell(cell), some(grid.cell_of(cells, cell.shifted(at.x, at.y))))
    }
  }

  require every edge: Edge {
    if piece.values.has_edge(edge) and edge.side is :east | :south {
      identical(piece.values.edge(edge), some(grid.edge_of(cells, edge.shifted(at.x, at.y))))
    }
  }

  require every corner: Corner {
    if piece.values.has_corner(corner) {
      identical(
        piece.values.corner(corner),
        some(grid.corner_of(cells, corner.shifted(at.x, at.y))),
      )
    }
  }

  claim grid.is_lifted_as(cells, piece, at)

  edge_value_laws<E>()
  prove every cell: Cell { grid.lifts_cell(cells, piece, at, cell) }
  prove every x in -2..=piece.width + 1, y in -2..=piece.height + 1 {
    piece.covers(x, y) == cells.has(Cell(at.x + x, at.y + y))
  } by {
    prove grid.lifts_cell(cells, piece, at, Cell(x, y))
  }

  prove every edge: Edge { grid.lifts_edge(piece, at, edge) } by {
    if piece.values.has_edge(edge) {
      spec moved = edge.shifted(at.x, at.y)
      prove (piece.cells_along(Cell(0, 0), edge) > 0)
        == (cells.has(moved.cell) or cells.has(moved.opposite().cell))
      prove grid.has_edge(moved)
      if edge.side is :north | :west {
        prove identical(
          piece.values.edge(edge.opposite()),
          some(grid.edge_of(cells, moved.opposite())),
        )
        prove identical(
          grid.edge_of(cells, moved.opposite()),
          grid.edge_of(cells, moved).reversed(),
        )
      }

      prove identical(piece.values.edge(edge), some(grid.edge_of(cells, moved)))
    }
  }

  prove every corner: Corner { grid.lifts_corner(piece, at, corner) } by {
    if piece.values.has_corner(corner) {
      prove identical(
        piece.values.corner(corner),
        some(grid.corner_of(cells, corner.shifted(at.x, at.y))),
      )
    }
  }
}

proof fn lifted_pieces_are_whole_and_snug<C: Owned + Copy, E: EdgeValue, K: Owned + Copy>(
  grid: Grid<C, E, K>,
  cells: Set<Cell>,
  piece: Piece<C, E, K>,
  at: Cell,
) {
  require grid.is_lifted_as(cells, piece, at)
  claim piece.is_whole() and piece.is_snug()

  prove every edge: Edge {
    piece.has_edge(edge) == (piece.cells_along(Cell(0, 0), edge) > 0)
  } by {
    prove grid.lifts_edge(piece, at, edge)
  }

  prove every corner: Corner {
    piece.has_corner(corner) == (piece.cells_around(Cell(0, 0), corner) > 0)
  } by {
    prove grid.lifts_corner(piece, at, corner)
  }

  prove every cell in cells, side in Side.all {
    if is_on_side(side, cell.x - at.x, cell.y - at.y, piece.width - 1, piece.height - 1) {
      piece.touches(side, Cell(cell.x - at.x, cell.y - at.y))
    }
  } by {
    prove grid.lifts_cell(cells, piece, at, Cell(cell.x - at.x, cell.y - at.y))
  }

  if not cells.is_empty() {
    prove any cell: Cell { piece.touches(:north, cell) }
    prove any cell: Cell { piece.touches(:east, cell) }
    prove any cell: Cell { piece.touches(:south, cell) }
    prove any cell: Cell { piece.touches(:west, cell) }
  }
}

// Whether `turned` has a cell, an edge or a corner just where this piece's end up.
spec fn Piece.turns_into(self, transform: Transform, turned: Piece<C, E, K>) -> Bool {
  turned.width == (if transform.transposes { @height } else { @width })
    and turned.height == (if transform.transposes { @width } else { @height })
    and (every cell: Cell {
      if @values.has_cell(cell) {
        turned.has_cell(@cell_after(transform, cell)) == @has_cell(cell)
      }
    })
    and (every edge: Edge {
      if @values.has_edge(edge) {
        turned.has_edge(@edge_after(transform, edge)) == @has_edge(edge)
      }
    })
    and every corner: Corner {
      if @values.has_corner(corner) {
        turned.has_corner(@corner_after(transform, corner)) == @has_corner(corner)
      }
    }
}

proof fn turning_keeps_a_piece_whole_and_snug<C: Owned + Copy, E: EdgeValue, K: Owned + Copy>(
  piece: Piece<C, E, K>,
  transform: Transform,
  turned: Piece<C, E, K>,
) {
  require piece.turns_into(transform, turned)
  claim if piece.is_whole() { turned.is_whole() }
  claim if piece.is_snug() { turned.is_snug() }

  spec back = transform.inverse()
  prove every x in -2..=turned.width + 1, y in -2..=turned.height + 1 {
    turned.covers(x, y) == piece.has_cell(turned.cell_after(back, Cell(x, y)))
  } by {
    spec from = turned.cell_after(back, Cell(x, y))
    prove piece.cell_after(transform, from) == Cell(x, y)
    prove piece.values.has_cell(from) == turned.values.has_cell(Cell(x, y))
  }

  if piece.is_whole() {
    prove every edge: Edge {
      turned.has_edge(edge) == (turned.cells_along(Cell(0, 0), edge) > 0)
    } by {
      if turned.values.has_edge(edge) {
        spec from = turned.edge_after(back, edge)
        prove piece.edge_after(transform, from) == edge and piece.values.has_edge(from)
        prove turned.has_edge(edge) == piece.has_edge(from)
        prove from.opposite().cell == turned.cell_after(back, edge.opposite().cell)
        prove turned.cells_along(Cell(0, 0), edge) == piece.cells_along(Cell(0, 0), from)
      }
    }

    prove every corner: Corner {
      turned.has_corner(corner) == (turned.cells_around(Cell(0, 0), corner) > 0)
    } by {
      if turned.values.has_corner(corner) {
        spec from = turned.corner_after(back, corner)
        prove piece.corner_after(transform, from) == corner and piece.values.has_corner(from)
        prove turned.has_corner(corner) == piece.has_corner(from)
        prove turned.cells_around(Cell(0, 0), corner) == piece.cells_around(Cell(0, 0), from) by {
          cases transform
        }
      }
    }
  }

  prove every side: Side, cell: Cell {
    if piece.touches(side, cell) {
      turned.touches(side.transformed(transform), piece.cell_after(transform, cell))
    }
  }

  if piece.is_snug() and (piece.width > 0 or piece.height > 0) {
    prove every side: Side {
      any cell: Cell { turned.touches(side, cell) }
    } by {
      prove side.transformed(back).transformed(transform) == side
      prove any cell: Cell { piece.touches(side.transformed(back), cell) }
    }
  }
}
