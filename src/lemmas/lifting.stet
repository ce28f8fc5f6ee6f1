// Lemmas about lifting a piece.

part of wallgrid

// Only edges that face east or south are copied, and the others follow from their opposites.
proof fn copying_lifts_exactly<C: Owned + Copy, E: EdgeValue, K: Owned + Copy>(
  grid: Grid<C, E, K>,
  cells: Set<Cell>,
  piece: Piece<C, E, K>,
  at: Cell,
) {
  require grid.has_room(at, piece.width, piece.height),
    is_bounded_by(cells, at, piece.width, piece.height)
  require every cell: Cell {
    if piece.values.has_cell(cell) {
      identical(piece.values.cell(cell), some(grid.cell_of(cells, cell.shifted(at.x, at.y))))
    }
  }

  require every edge: Edge {
    if piece.values.has_edge(edge) and edge.side is :east | :south {
      identical(piece.values.edge(edge), some(grid.edge_of(cells, edge.shifted(at.x, at.y))))
    }
  }

  require every corner: Corner {
    if piece.values.has_corner(corner) {
      identical(
        piece.values.corner(corner),
        some(grid.corner_of(cells, corner.shifted(at.x, at.y))),
      )
    }
  }

  claim grid.is_lifted_as(cells, piece, at)

  edge_value_laws<E>()
  prove every cell: Cell { grid.lifts_cell(cells, piece, at, cell) }
  prove every x in -2..=piece.width + 1, y in -2..=piece.height + 1 {
    piece.covers(x, y) == cells.has(Cell(at.x + x, at.y + y))
  } by {
    prove grid.lifts_cell(cells, piece, at, Cell(x, y))
  }

  prove every edge: Edge { grid.lifts_edge(piece, at, edge) } by {
    if piece.values.has_edge(edge) {
      spec moved = edge.shifted(at.x, at.y)
      prove (piece.cells_along(Cell(0, 0), edge) > 0)
        == (cells.has(moved.cell) or cells.has(moved.opposite().cell))
      prove grid.has_edge(moved)
      if edge.side is :north | :west {
        prove identical(
          piece.values.edge(edge.opposite()),
          some(grid.edge_of(cells, moved.opposite())),
        )
        prove identical(
          grid.edge_of(cells, moved.opposite()),
          grid.edge_of(cells, moved).reversed(),
        )
      }

      prove identical(piece.values.edge(edge), some(grid.edge_of(cells, moved)))
    }
  }

  prove every corner: Corner { grid.lifts_corner(piece, at, corner) } by {
    if piece.values.has_corner(corner) {
      prove identical(
        piece.values.corner(corner),
        some(grid.corner_of(cells, corner.shifted(at.x, at.y))),
      )
    }
  }
}

proof fn lifted_pieces_are_whole_and_snug<C: Owned + Copy, E: EdgeValue, K: Owned + Copy>(
  grid: Grid<C, E, K>,
  cells: Set<Cell>,
  piece: Piece<C, E, K>,
  at: Cell,
) {
  require grid.is_lifted_as(cells, piece, at)
  claim piece.is_whole() and piece.is_snug()

  prove every cell in cells, side in Side.all {
    if is_on_side(side, cell.x - at.x, cell.y - at.y, piece.width - 1, piece.height - 1) {
      piece.has_cell_against(side, Cell(cell.x - at.x, cell.y - at.y))
    }
  }
}

internal proof fn there_is_one_way_to_lift<C: Owned + Copy, E: EdgeValue, K: Owned + Copy>(
  grid: Grid<C, E, K>,
  cells: Set<Cell>,
  a: Piece<C, E, K>,
  a_at: Cell,
  b: Piece<C, E, K>,
  b_at: Cell,
) {
  require grid.is_lifted_as(cells, a, a_at), grid.is_lifted_as(cells, b, b_at)
  claim identical(a, b)

  prove every x in -2..=a.width + 1, y in -2..=a.height + 1 { a.covers(x, y) == b.covers(x, y) }

  same_values_same_grid(a.values, b.values)
}
