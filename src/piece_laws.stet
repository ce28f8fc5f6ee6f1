// Lemmas for the laws about pieces in proved.stet, which need to see inside one.

part of wallgrid

// Whether `moved` is where this grid's `cells` end up.
internal spec fn Grid.moves_cells(
  self,
  transform: Transform,
  cells: Set<Cell>,
  moved: Set<Cell>,
) -> Bool {
  every cell: Cell {
    if @has_cell(cell) { moved.has(@cell_after(transform, cell)) == cells.has(cell) }
  }
}

// The north-west cell of a rectangle in this grid, after a transform.
internal spec fn Grid.rectangle_after(
  self,
  transform: Transform,
  at: Cell,
  width: Size,
  height: Size,
) -> Cell {
  if not @has_room(at, width, height) { return at }
  (x, y) = transform.point(at.x, at.y, @width - width, @height - height)
  Cell(x, y)
}

// This is all that `Grid.transformed` claims.
internal spec fn Grid.turns_into(self, transform: Transform, turned: Grid<C, E, K>) -> Bool {
  turned.width == (if transform.transposes { @height } else { @width })
    and turned.height == (if transform.transposes { @width } else { @height })
    and (every cell: Cell {
      if @has_cell(cell) {
        identical(turned.cell(@cell_after(transform, cell)), @cell(cell))
      }
    })
    and (every edge: Edge {
      if @edge(edge) is some(value) {
        identical(
          turned.edge(@edge_after(transform, edge)),
          some(if transform.is_mirroring() { value.mirrored() } else { value }),
        )
      }
    })
    and every corner: Corner {
      if @has_corner(corner) {
        identical(turned.corner(@corner_after(transform, corner)), @corner(corner))
      }
    }
}

internal proof fn turning_a_lift_gives_a_lift<C: Owned + Copy, E: EdgeValue, K: Owned + Copy>(
  grid: Grid<C, E, K>,
  cells: Set<Cell>,
  piece: Piece<C, E, K>,
  at: Cell,
  transform: Transform,
  turned: Grid<C, E, K>,
  moved: Set<Cell>,
  turned_piece: Piece<C, E, K>,
) {
  require grid.is_lifted_as(cells, piece, at), piece.is_whole()
  require grid.turns_into(transform, turned), grid.moves_cells(transform, cells, moved)
  require every cell in moved { turned.has_cell(cell) }
  require piece.values.turns_into(transform, turned_piece.values),
    turned_piece.is_whole(),
    turned_piece.is_snug()

  spec to = grid.rectangle_after(transform, at, piece.width, piece.height)

  claim turned.is_lifted_as(moved, turned_piece, to)

  spec back = transform.inverse()
  prove turned.has_room(to, turned_piece.width, turned_piece.height)
  prove every cell: Cell { turned.lifts_cell(moved, turned_piece, to, cell) } by {
    if 0 <= to.x + cell.x < turned.width and 0 <= to.y + cell.y < turned.height {
      spec local = turned_piece.cell_after(back, cell)
      spec source = local.shifted(at.x, at.y)
      prove piece.cell_after(transform, local) == cell
      prove grid.cell_after(transform, source) == cell.shifted(to.x, to.y)
      prove grid.lifts_cell(cells, piece, at, local)
    }
  }

  prove every edge: Edge { turned.lifts_edge(turned_piece, to, edge) } by {
    if turned_piece.has_edge(edge) {
      spec local = turned_piece.edge_after(back, edge)
      spec source = local.shifted(at.x, at.y)
      prove piece.edge_after(transform, local) == edge and piece.values.has_edge(local)
      prove grid.edge_after(transform, source) == edge.shifted(to.x, to.y)
      prove grid.has_edge(source) and piece.has_edge(local)
      prove identical(piece.edge(local), grid.edge(source))
      prove identical(turned_piece.edge(edge), turned.edge(edge.shifted(to.x, to.y)))
    }
  }

  prove every corner: Corner { turned.lifts_corner(turned_piece, to, corner) } by {
    if turned_piece.has_corner(corner) {
      spec local = turned_piece.corner_after(back, corner)
      spec source = local.shifted(at.x, at.y)
      prove piece.corner_after(transform, local) == corner and piece.values.has_corner(local)
      prove grid.corner_after(transform, source) == corner.shifted(to.x, to.y)
      prove grid.lifts_corner(piece, at, local)
    }
  }

  a_snug_piece_bounds_its_cells(turned, moved, turned_piece, to)
}

proof fn a_snug_piece_bounds_its_cells<C: Owned + Copy, E: EdgeValue, K: Owned + Copy>(
  grid: Grid<C, E, K>,
  cells: Set<Cell>,
  piece: Piece<C, E, K>,
  at: Cell,
) {
  require grid.has_room(at, piece.width, piece.height), piece.is_snug()
  require every cell in cells { grid.has_cell(cell) }
  require every cell: Cell { grid.lifts_cell(cells, piece, at, cell) }
  claim is_bounded_by(cells, at, piece.width, piece.height)

  prove every cell in cells {
    0 <= cell.x - at.x < piece.width and 0 <= cell.y - at.y < piece.height
  } by {
    prove grid.lifts_cell(cells, piece, at, cell.shifted(-at.x, -at.y))
  }

  if piece.width > 0 or piece.height > 0 {
    prove any cell: Cell { piece.touches(:north, cell) }
    prove any cell: Cell { piece.touches(:east, cell) }
    prove any cell: Cell { piece.touches(:south, cell) }
    prove any cell: Cell { piece.touches(:west, cell) }
  }
}

internal proof fn there_is_one_way_to_lift<C: Owned + Copy, E: EdgeValue, K: Owned + Copy>(
  grid: Grid<C, E, K>,
  cells: Set<Cell>,
  a: Piece<C, E, K>,
  a_at: Cell,
  b: Piece<C, E, K>,
  b_at: Cell,
) {
  require grid.is_lifted_as(cells, a, a_at), grid.is_lifted_as(cells, b, b_at)
  claim identical(a, b)

  prove every x in -2..=a.width + 1, y in -2..=a.height + 1 { a.covers(x, y) == b.covers(x, y) }

  same_values_same_grid(a.values, b.values)
}

// They have the same values and the same seam, wherever they're placed.
internal proof fn a_full_rectangle_is_its_crop<C: Owned + Copy, E: EdgeValue, K: Owned + Copy>(
  grid: Grid<C, E, K>,
  cells: Set<Cell>,
  piece: Piece<C, E, K>,
  from: Cell,
  patch: Grid<C, E, K>,
  at: Cell,
) {
  require grid.is_lifted_as(cells, piece, from)
  require patch.width == piece.width > 0, patch.height == piece.height > 0
  require every cell: Cell { piece.has_cell(cell) == patch.has_cell(cell) }
  require every cell: Cell { grid.shows_cell(patch, from, cell) }
  require every edge: Edge { grid.shows_edge(patch, from, edge) }
  require every corner: Corner { grid.shows_corner(patch, from, corner) }
  claim every cell: Cell { identical(piece.cell(cell), patch.cell(cell)) }

  claim every edge: Edge {
    identical(piece.placed_edge(at, edge), patch.shifted_edge(edge, -at.x, -at.y))
  }

  claim every corner: Corner {
    identical(piece.placed_corner(at, corner), patch.shifted_corner(corner, -at.x, -at.y))
  }

  claim every edge: Edge {
    piece.is_entered_by(at, edge) == patch.is_entered_by(at, edge)
  }

  claim every edge: Edge {
    (piece.cells_along(at, edge) == 1) == patch.has_rim_edge(at, edge)
  }

  claim every corner: Corner {
    piece.has_seam_corner(at, corner) == patch.has_rim_corner(at, corner)
  }

  prove every edge: Edge { identical(piece.edge(edge), patch.edge(edge)) }

  prove every corner: Corner { identical(piece.corner(corner), patch.corner(corner)) }
}
