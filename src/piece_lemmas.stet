// Lemmas about pieces, which only proofs use.

part of wallgrid

// Only edges that face east or south are copied, and the others follow from their opposites.
proof fn copying_lifts_exactly<C: Owned + Copy, E: EdgeValue, K: Owned + Copy>(
  grid: Grid<C, E, K>,
  cells: Set<Cell>,
  piece: Piece<C, E, K>,
  at: Cell,
) {
  require grid.has_room(at, piece.width, piece.height),
    is_bounded_by(cells, at, piece.width, piece.height)
  require every cell: Cell {
    if piece.values.has_cell(cell) {
      identical(piece.values.cell(cell), some(grid.cell_of(cells, cell.shifted(at.x, at.y))))
    }
  }

  require every edge: Edge {
    if piece.values.has_edge(edge) and edge.side is :east | :south {
      identical(piece.values.edge(edge), some(grid.edge_of(cells, edge.shifted(at.x, at.y))))
    }
  }

  require every corner: Corner {
    if piece.values.has_corner(corner) {
      identical(
        piece.values.corner(corner),
        some(grid.corner_of(cells, corner.shifted(at.x, at.y))),
      )
    }
  }

  claim grid.is_lifted_as(cells, piece, at)

  edge_value_laws<E>()
  prove every cell: Cell { grid.lifts_cell(cells, piece, at, cell) }
  prove every x in -2..=piece.width + 1, y in -2..=piece.height + 1 {
    piece.covers(x, y) == cells.has(Cell(at.x + x, at.y + y))
  } by {
    prove grid.lifts_cell(cells, piece, at, Cell(x, y))
  }

  prove every edge: Edge { grid.lifts_edge(piece, at, edge) } by {
    if piece.values.has_edge(edge) {
      spec moved = edge.shifted(at.x, at.y)
      prove (piece.cells_along(Cell(0, 0), edge) > 0)
        == (cells.has(moved.cell) or cells.has(moved.opposite().cell))
      prove grid.has_edge(moved)
      if edge.side is :north | :west {
        prove identical(
          piece.values.edge(edge.opposite()),
          some(grid.edge_of(cells, moved.opposite())),
        )
        prove identical(
          grid.edge_of(cells, moved.opposite()),
          grid.edge_of(cells, moved).reversed(),
        )
      }

      prove identical(piece.values.edge(edge), some(grid.edge_of(cells, moved)))
    }
  }

  prove every corner: Corner { grid.lifts_corner(piece, at, corner) } by {
    if piece.values.has_corner(corner) {
      prove identical(
        piece.values.corner(corner),
        some(grid.corner_of(cells, corner.shifted(at.x, at.y))),
      )
    }
  }
}

proof fn lifted_pieces_are_whole_and_snug<C: Owned + Copy, E: EdgeValue, K: Owned + Copy>(
  grid: Grid<C, E, K>,
  cells: Set<Cell>,
  piece: Piece<C, E, K>,
  at: Cell,
) {
  require grid.is_lifted_as(cells, piece, at)
  claim piece.is_whole() and piece.is_snug()

  prove every cell in cells, side in Side.all {
    if is_on_side(side, cell.x - at.x, cell.y - at.y, piece.width - 1, piece.height - 1) {
      piece.touches(side, Cell(cell.x - at.x, cell.y - at.y))
    }
  }
}

// Whether `turned` has a cell, an edge or a corner just where this piece's end up.
spec fn Piece.turns_into(self, transform: Transform, turned: Piece<C, E, K>) -> Bool {
  turned.width == (if transform.transposes { @height } else { @width })
    and turned.height == (if transform.transposes { @width } else { @height })
    and (every cell: Cell {
      if @values.has_cell(cell) {
        turned.has_cell(@cell_after(transform, cell)) == @has_cell(cell)
      }
    })
    and (every edge: Edge {
      if @values.has_edge(edge) {
        turned.has_edge(@edge_after(transform, edge)) == @has_edge(edge)
      }
    })
    and every corner: Corner {
      if @values.has_corner(corner) {
        turned.has_corner(@corner_after(transform, corner)) == @has_corner(corner)
      }
    }
}

proof fn turning_keeps_a_piece_whole_and_snug<C: Owned + Copy, E: EdgeValue, K: Owned + Copy>(
  piece: Piece<C, E, K>,
  transform: Transform,
  turned: Piece<C, E, K>,
) {
  require piece.turns_into(transform, turned)
  claim if piece.is_whole() { turned.is_whole() }
  claim if piece.is_snug() { turned.is_snug() }

  spec back = transform.inverse()
  prove every x in -2..=turned.width + 1, y in -2..=turned.height + 1 {
    turned.covers(x, y) == piece.has_cell(turned.cell_after(back, Cell(x, y)))
  }

  if piece.is_whole() {
    prove every edge: Edge {
      turned.has_edge(edge) == (turned.cells_along(Cell(0, 0), edge) > 0)
    } by {
      if turned.values.has_edge(edge) {
        spec from = turned.edge_after(back, edge)
        prove piece.edge_after(transform, from) == edge and piece.values.has_edge(from)
        prove turned.has_edge(edge) == piece.has_edge(from)
        prove from.opposite().cell == turned.cell_after(back, edge.opposite().cell)
        prove turned.cells_along(Cell(0, 0), edge) == piece.cells_along(Cell(0, 0), from)
      }
    }

    prove every corner: Corner {
      turned.has_corner(corner) == (turned.cells_around(Cell(0, 0), corner) > 0)
    } by {
      if turned.values.has_corner(corner) {
        spec from = turned.corner_after(back, corner)
        prove piece.corner_after(transform, from) == corner and piece.values.has_corner(from)
        prove turned.has_corner(corner) == piece.has_corner(from)
        prove turned.cells_around(Cell(0, 0), corner) == piece.cells_around(Cell(0, 0), from)
      }
    }
  }

  if piece.is_snug() and (piece.width > 0 or piece.height > 0) {
    prove every side: Side {
      any cell: Cell { turned.touches(side, cell) }
    } by {
      prove any cell: Cell { piece.touches(side.transformed(back), cell) }
    }
  }
}

proof fn a_snug_piece_fits_if_its_cells_do<C: Owned + Copy, E: EdgeValue, K: Owned + Copy>(
  grid: Grid<C, E, K>,
  piece: Piece<C, E, K>,
  at: Cell,
) {
  require piece.width > 0
  claim if piece.is_snug()
      and (every cell: Cell {
        if piece.has_cell(cell) {
          0 <= at.x + cell.x < grid.width and 0 <= at.y + cell.y < grid.height
        }
      }) {
    grid.has_room(at, piece.width, piece.height)
  }
}

// The corner is half a cell along from the edge's midpoint.
spec fn is_end_of(edge: Edge, corner: Corner) -> Bool {
  dx = 2 * corner.x - (2 * edge.cell.x + 1 + edge.side.dx)
  dy = 2 * corner.y - (2 * edge.cell.y + 1 + edge.side.dy)
  -1 <= dx <= 1 and -1 <= dy <= 1
}

// Going round a corner that's only partly the piece's, one has to step into the piece somewhere.
proof fn seam_corners_end_seam_edges<C: Owned + Copy, E: EdgeValue, K: Owned + Copy>(
  piece: Piece<C, E, K>,
  at: Cell,
  edges: [Edge],
) {
  require 0 <= at.x <= 1 << 56, 0 <= at.y <= 1 << 56
  require every edge in edges { piece.is_entered_by(at, edge) }
  require every edge: Edge {
    if piece.is_entered_by(at, edge) { edges.has(edge) }
  }

  claim every corner: Corner {
    piece.has_seam_corner(at, corner) == any edge in edges { is_end_of(edge, corner) }
  }

  prove every edge: Edge, corner: Corner {
    if piece.is_entered_by(at, edge) and is_end_of(edge, corner) {
      piece.has_seam_corner(at, corner)
    }
  }

  prove every corner: Corner {
    if piece.has_seam_corner(at, corner) {
      any edge in edges { is_end_of(edge, corner) }
    }
  } by {
    spec a = Cell(corner.x - 1, corner.y - 1).edge(:east)
    spec b = Cell(corner.x, corner.y - 1).edge(:south)
    spec c = Cell(corner.x, corner.y).edge(:west)
    spec d = Cell(corner.x - 1, corner.y).edge(:north)
    prove is_end_of(a, corner)
      and is_end_of(b, corner)
      and is_end_of(c, corner)
      and is_end_of(d, corner)
    prove piece.is_entered_by(at, a)
      or piece.is_entered_by(at, b)
      or piece.is_entered_by(at, c)
      or piece.is_entered_by(at, d)
    prove edges.has(a) or edges.has(b) or edges.has(c) or edges.has(d)
  }
}

// Whether `patch` is the piece's rectangle at `at`, with this grid's values where the piece has
// none.
spec fn Grid.has_patch(self, piece: Piece<C, E, K>, at: Cell, patch: Grid<C, E, K>) -> Bool {
  @has_room(at, piece.width, piece.height)
    and patch.width == piece.width
    and patch.height == piece.height
    and (every cell: Cell {
      if piece.has_cell(cell) {
        identical(patch.cell(cell), piece.cell(cell))
      } else {
        @shows_cell(patch, at, cell)
      }
    })
    and (every edge: Edge {
      if piece.has_edge(edge) {
        identical(patch.edge(edge), piece.edge(edge))
      } else {
        @shows_edge(patch, at, edge)
      }
    })
    and every corner: Corner {
      if piece.has_corner(corner) {
        identical(patch.corner(corner), piece.corner(corner))
      } else {
        @shows_corner(patch, at, corner)
      }
    }
}

proof fn a_patch_offers_the_piece<C: Owned + Copy, E: EdgeValue, K: Owned + Copy>(
  grid: Grid<C, E, K>,
  piece: Piece<C, E, K>,
  at: Cell,
  patch: Grid<C, E, K>,
) {
  require grid.has_patch(piece, at, patch)
  claim every edge: Edge {
    if piece.is_whole() and piece.cells_along(at, edge) > 0 {
      identical(patch.shifted_edge(edge, -at.x, -at.y), piece.placed_edge(at, edge))
    }
  }

  claim every corner: Corner {
    if piece.is_whole() and piece.cells_around(at, corner) > 0 {
      identical(patch.shifted_corner(corner, -at.x, -at.y), piece.placed_corner(at, corner))
    }
  }
}

proof fn only_the_piece_is_put_down<C: Owned + Copy, E: EdgeValue, K: Owned + Copy>(
  before: Grid<C, E, K>,
  unstitched: Grid<C, E, K>,
  after: Grid<C, E, K>,
  piece: Piece<C, E, K>,
  at: Cell,
  patch: Grid<C, E, K>,
  seam: Seam<E, K>,
) {
  require before.has_patch(piece, at, patch)
  require unstitched.width == before.width, unstitched.height == before.height
  require every cell: Cell { unstitched.is_pasted_cell(before, patch, at, cell) }
  require every edge: Edge { unstitched.is_pasted_edge(before, patch, at, edge) }
  require every corner: Corner { unstitched.is_pasted_corner(before, patch, at, corner) }
  require after.width == before.width,
    after.height == before.height,
    identical(after.cell_values, unstitched.cell_values)
  require every edge: Edge {
    seam.has_edge(edge, Cell(0, 0)) or unstitched.same_edge(after, edge)
  }

  require every corner: Corner {
    seam.has_corner(corner, Cell(0, 0)) or unstitched.same_corner(after, corner)
  }

  require every (edge, _) in seam.edges { piece.is_entered_by(at, edge) }
  require every (corner, _) in seam.corners { piece.has_seam_corner(at, corner) }
  claim every cell: Cell { after.is_put_cell(before, piece, at, cell) }

  claim every edge: Edge {
    if piece.is_whole() { after.is_put_edge(before, piece, at, edge) }
  }

  claim every corner: Corner {
    if piece.is_whole() { after.is_put_corner(before, piece, at, corner) }
  }
}
