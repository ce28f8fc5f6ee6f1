// Former names for some of the claims' terms. An importer's own claims may use them, and may label
// their arguments, so they stay as they were (test/own_claims.sh). The package doesn't use them.

part of wallgrid

pub spec fn Grid.shows_cell(self, piece: Grid<C, E, K>, at: Cell, cell: Cell) -> Bool {
  @matches_cell(piece, at, cell)
}

pub spec fn Grid.shows_edge(self, piece: Grid<C, E, K>, at: Cell, edge: Edge) -> Bool {
  @matches_edge(piece, at, edge)
}

pub spec fn Grid.shows_corner(self, piece: Grid<C, E, K>, at: Cell, corner: Corner) -> Bool {
  @matches_corner(piece, at, corner)
}

pub spec fn Grid.shows_up_to_seam(self, piece: Grid<C, E, K>, at: Cell, side: Side) -> Bool {
  @matches_up_to_seam(piece, at, side)
}

pub spec fn Piece.placed_edge(self, at: Cell, edge: Edge) -> E? {
  @shifted_edge(edge, -at.x, -at.y)
}

pub spec fn Piece.placed_corner(self, at: Cell, corner: Corner) -> K? {
  @shifted_corner(corner, -at.x, -at.y)
}

pub spec fn Piece.touches(self, side: Side, cell: Cell) -> Bool { @has_cell_against(side, cell) }
