// Putting a piece down on a grid.

part of wallgrid

// Copies `piece` into this grid, with its rectangle's north-west cell at `at`. Its cells are
// overwritten, and so are the edges and corners that only its cells touch. Its other edges and
// corners are the seam: a rule is called once for each of them on which the two differ, and returns
// what stays. It sees an edge looking into the piece. If the call fails, nothing has changed.
pub fn Grid.put_down<C: Owned + Copy, E: EdgeValue + Equal, K: Owned + Copy + Equal, F>(
  edit self,
  piece: Piece<C, E, K>,
  at: Cell,
  edge_rule: fn(Disagreement<Edge, E>) -> E fails F,
  corner_rule: fn(Disagreement<Corner, K>) -> K fails F,
) fails OutOfBounds | F {
  spec fits = every cell: Cell {
    if piece.has_cell(cell) {
      0 <= at.x + cell.x < old @width and 0 <= at.y + cell.y < old @height
    }
  }

  claim never panics
  claim if not fits { fails }
  claim if fits and fails and piece.is_whole() and piece.is_snug() {
    (old self).refuses(piece, at, edge_rule, corner_rule)
  }

  claim if fails { identical(self, old self) }
  claim @width == old @width and @height == old @height
  claim if succeeds {
    every cell: Cell { @is_put_cell(old self, piece, at, cell) }
  }

  claim if succeeds and piece.is_whole() {
    every edge: Edge { @is_put_edge(old self, piece, at, edge) }
  }

  claim if succeeds and piece.is_whole() {
    every corner: Corner { @is_put_corner(old self, piece, at, corner) }
  }

  claim if succeeds and piece.is_whole() {
    every edge: Edge {
      if piece.is_entered_by(at, edge) {
        is_settled(
          @edge(edge),
          edge,
          (old self).edge(edge),
          piece.shifted_edge(edge, -at.x, -at.y),
          edge_rule,
        )
      }
    }
  }

  claim if succeeds and piece.is_whole() {
    every corner: Corner {
      if piece.has_seam_corner(at, corner) {
        is_settled(
          @corner(corner),
          corner,
          (old self).corner(corner),
          piece.shifted_corner(corner, -at.x, -at.y),
          corner_rule,
        )
      }
    }
  }

  // An empty piece has no cell that could fall outside, so it goes anywhere.
  if piece.width == 0 { return }
  proof a_snug_piece_fits_if_its_cells_do(self, piece, at)
  if not @has_room(at, piece.width, piece.height) { fail @out_of_bounds() }

  // From here on it's a paste, whose seam follows the piece's outline.
  patch = @patch_for(piece, at)
  edges = piece.rim_edges(at)
  corners = corners_along(edges)
  proof seam_corners_end_seam_edges(piece, at, edges)
  proof a_patch_offers_the_piece(self, piece, at, patch)
  prove every edge in edges { @has_edge(edge) }
  prove every corner: Corner { corners.has(corner) == piece.has_seam_corner(at, corner) }
  prove every corner in corners { @has_corner(corner) }
  seam = @settle(patch, at, edges, corners, edge_rule, corner_rule)
  spec before = self
  @overwrite(patch, at)
  spec unstitched = self
  prove every (edge, _) in seam.edges { piece.is_entered_by(at, edge) }
  prove every (edge, _) in seam.edges { @has_edge(edge) }
  prove every (corner, _) in seam.corners {
    @has_corner(corner) and piece.has_seam_corner(at, corner)
  }

  prove seam.has_distinct_edges() and seam.has_distinct_corners()
  @stitch(seam, Cell(0, 0))
  proof only_the_piece_is_put_down(before, unstitched, self, piece, at, patch, seam)
}

// The piece's whole rectangle, with this grid's values wherever the piece has none.
fn Grid.patch_for(self, piece: Piece<C, E, K>, at: Cell) -> Grid<C, E, K> {
  claim if @has_room(at, piece.width, piece.height) { @has_patch(piece, at, result) }

  proof edge_value_laws<E>()
  Grid.filled_by(
    piece.width,
    piece.height,
    cell => piece.cell(cell) else @cell_at(cell.shifted(at.x, at.y)),
    edge => piece.edge(edge) else @edge_at(edge.shifted(at.x, at.y)),
    corner => piece.corner(corner) else @corner_at(corner.shifted(at.x, at.y)),
  )
}

// The rest of this file is the terms that the claims about putting down use.

// These three say that a position has the piece's value if only the piece's cells touch it, and the
// value that it had before if none of them does.

pub spec fn Grid.is_put_cell(
  self,
  before: Grid<C, E, K>,
  piece: Piece<C, E, K>,
  at: Cell,
  cell: Cell,
) -> Bool {
  (x, y) = (cell.x - at.x, cell.y - at.y)
  identical(
    @cell(cell),
    if piece.covers(x, y) { piece.cell(Cell(x, y)) } else { before.cell(cell) },
  )
}

pub spec fn Grid.is_put_edge(
  self,
  before: Grid<C, E, K>,
  piece: Piece<C, E, K>,
  at: Cell,
  edge: Edge,
) -> Bool {
  match piece.cells_along(at, edge) {
    0 => identical(@edge(edge), before.edge(edge))
    2 => identical(@edge(edge), piece.shifted_edge(edge, -at.x, -at.y))
    else => true
  }
}

pub spec fn Grid.is_put_corner(
  self,
  before: Grid<C, E, K>,
  piece: Piece<C, E, K>,
  at: Cell,
  corner: Corner,
) -> Bool {
  match piece.cells_around(at, corner) {
    0 => identical(@corner(corner), before.corner(corner))
    4 => identical(@corner(corner), piece.shifted_corner(corner, -at.x, -at.y))
    else => true
  }
}

// Whether a rule refuses some place on the seam where the piece differs from this grid.
pub spec fn Grid.refuses<C: Owned + Copy, E: EdgeValue + Equal, K: Owned + Copy + Equal, F>(
  self,
  piece: Piece<C, E, K>,
  at: Cell,
  edge_rule: fn(Disagreement<Edge, E>) -> E fails F,
  corner_rule: fn(Disagreement<Corner, K>) -> K fails F,
) -> Bool {
  (any edge: Edge {
    piece.is_entered_by(at, edge)
      and refusal(edge, @edge(edge), piece.shifted_edge(edge, -at.x, -at.y), edge_rule) is not none
  })
    or any corner: Corner {
      piece.has_seam_corner(at, corner)
        and refusal(
          corner,
          @corner(corner),
          piece.shifted_corner(corner, -at.x, -at.y),
          corner_rule,
        ) is not none
    }
}
