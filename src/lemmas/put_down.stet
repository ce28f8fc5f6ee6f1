// Lemmas about putting a piece down.

part of wallgrid

proof fn a_snug_piece_fits_if_its_cells_do<C: Owned + Copy, E: EdgeValue, K: Owned + Copy>(
  grid: Grid<C, E, K>,
  piece: Piece<C, E, K>,
  at: Cell,
) {
  require piece.width > 0
  claim if piece.is_snug()
      and (every cell: Cell {
        if piece.has_cell(cell) {
          0 <= at.x + cell.x < grid.width and 0 <= at.y + cell.y < grid.height
        }
      }) {
    grid.has_room(at, piece.width, piece.height)
  }
}

// Going round a corner that's only partly the piece's, one has to step into the piece somewhere.
proof fn seam_corners_end_seam_edges<C: Owned + Copy, E: EdgeValue, K: Owned + Copy>(
  piece: Piece<C, E, K>,
  at: Cell,
  edges: [Edge],
) {
  // This is true of any position in a grid, and keeps the cells around a corner in Int's range.
  require 0 <= at.x <= Size.largest(), 0 <= at.y <= Size.largest()
  require every edge in edges { piece.is_entered_by(at, edge) }
  require every edge: Edge {
    if piece.is_entered_by(at, edge) { edges.has(edge) }
  }

  claim every corner: Corner {
    piece.has_seam_corner(at, corner) == any edge in edges { is_end_of(edge, corner) }
  }

  prove every edge: Edge, corner: Corner {
    if piece.is_entered_by(at, edge) and is_end_of(edge, corner) {
      piece.has_seam_corner(at, corner)
    }
  }

  prove every corner: Corner {
    if piece.has_seam_corner(at, corner) {
      any edge in edges { is_end_of(edge, corner) }
    }
  } by {
    spec a = Cell(corner.x - 1, corner.y - 1).edge(:east)
    spec b = Cell(corner.x, corner.y - 1).edge(:south)
    spec c = Cell(corner.x, corner.y).edge(:west)
    spec d = Cell(corner.x - 1, corner.y).edge(:north)
    prove is_end_of(a, corner)
      and is_end_of(b, corner)
      and is_end_of(c, corner)
      and is_end_of(d, corner)
    prove piece.is_entered_by(at, a)
      or piece.is_entered_by(at, b)
      or piece.is_entered_by(at, c)
      or piece.is_entered_by(at, d)
    prove edges.has(a) or edges.has(b) or edges.has(c) or edges.has(d)
  }
}

// Whether `patch` is the piece's rectangle at `at`, with this grid's values where the piece has
// none.
spec fn Grid.has_patch(self, piece: Piece<C, E, K>, at: Cell, patch: Grid<C, E, K>) -> Bool {
  @has_room(at, piece.width, piece.height)
    and patch.width == piece.width
    and patch.height == piece.height
    and (every cell: Cell {
      if piece.has_cell(cell) {
        identical(patch.cell(cell), piece.cell(cell))
      } else {
        @matches_cell(patch, at, cell)
      }
    })
    and (every edge: Edge {
      if piece.has_edge(edge) {
        identical(patch.edge(edge), piece.edge(edge))
      } else {
        @matches_edge(patch, at, edge)
      }
    })
    and every corner: Corner {
      if piece.has_corner(corner) {
        identical(patch.corner(corner), piece.corner(corner))
      } else {
        @matches_corner(patch, at, corner)
      }
    }
}

proof fn a_patch_offers_the_piece<C: Owned + Copy, E: EdgeValue, K: Owned + Copy>(
  grid: Grid<C, E, K>,
  piece: Piece<C, E, K>,
  at: Cell,
  patch: Grid<C, E, K>,
) {
  require grid.has_patch(piece, at, patch)
  claim every edge: Edge {
    if piece.is_whole() and piece.cells_along(at, edge) > 0 {
      identical(patch.shifted_edge(edge, -at.x, -at.y), piece.shifted_edge(edge, -at.x, -at.y))
    }
  }

  claim every corner: Corner {
    if piece.is_whole() and piece.cells_around(at, corner) > 0 {
      identical(
        patch.shifted_corner(corner, -at.x, -at.y),
        piece.shifted_corner(corner, -at.x, -at.y),
      )
    }
  }
}

proof fn only_the_piece_is_put_down<C: Owned + Copy, E: EdgeValue, K: Owned + Copy>(
  before: Grid<C, E, K>,
  unstitched: Grid<C, E, K>,
  after: Grid<C, E, K>,
  piece: Piece<C, E, K>,
  at: Cell,
  patch: Grid<C, E, K>,
  seam: Seam<E, K>,
) {
  require before.has_patch(piece, at, patch)
  require unstitched.width == before.width, unstitched.height == before.height
  require every cell: Cell { unstitched.is_pasted_cell(before, patch, at, cell) }
  require every edge: Edge { unstitched.is_pasted_edge(before, patch, at, edge) }
  require every corner: Corner { unstitched.is_pasted_corner(before, patch, at, corner) }
  require after.width == before.width,
    after.height == before.height,
    identical(after.cell_values, unstitched.cell_values)
  require every edge: Edge {
    seam.has_edge(edge, Cell(0, 0)) or unstitched.same_edge(after, edge)
  }

  require every corner: Corner {
    seam.has_corner(corner, Cell(0, 0)) or unstitched.same_corner(after, corner)
  }

  require every (edge, _) in seam.edges { piece.is_entered_by(at, edge) }
  require every (corner, _) in seam.corners { piece.has_seam_corner(at, corner) }
  claim every cell: Cell { after.is_put_cell(before, piece, at, cell) }

  claim every edge: Edge {
    if piece.is_whole() { after.is_put_edge(before, piece, at, edge) }
  }

  claim every corner: Corner {
    if piece.is_whole() { after.is_put_corner(before, piece, at, corner) }
  }
}

// They have the same values and the same seam, wherever they're placed.
internal proof fn a_full_rectangle_is_its_crop<C: Owned + Copy, E: EdgeValue, K: Owned + Copy>(
  grid: Grid<C, E, K>,
  cells: Set<Cell>,
  piece: Piece<C, E, K>,
  from: Cell,
  patch: Grid<C, E, K>,
  at: Cell,
) {
  require grid.is_lifted_as(cells, piece, from)
  require patch.width == piece.width > 0, patch.height == piece.height > 0
  require every cell: Cell { piece.has_cell(cell) == patch.has_cell(cell) }
  require every cell: Cell { grid.matches_cell(patch, from, cell) }
  require every edge: Edge { grid.matches_edge(patch, from, edge) }
  require every corner: Corner { grid.matches_corner(patch, from, corner) }
  claim every cell: Cell { identical(piece.cell(cell), patch.cell(cell)) }

  claim every edge: Edge {
    identical(piece.shifted_edge(edge, -at.x, -at.y), patch.shifted_edge(edge, -at.x, -at.y))
  }

  claim every corner: Corner {
    identical(
      piece.shifted_corner(corner, -at.x, -at.y),
      patch.shifted_corner(corner, -at.x, -at.y),
    )
  }

  claim every edge: Edge {
    piece.is_entered_by(at, edge) == patch.is_entered_by(at, edge)
  }

  claim every edge: Edge {
    (piece.cells_along(at, edge) == 1) == patch.has_rim_edge(at, edge)
  }

  claim every corner: Corner {
    piece.has_seam_corner(at, corner) == patch.has_rim_corner(at, corner)
  }

  prove every edge: Edge { identical(piece.edge(edge), patch.edge(edge)) }

  prove every corner: Corner { identical(piece.corner(corner), patch.corner(corner)) }
}
