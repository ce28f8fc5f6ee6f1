// A piece turns as its grid does, and a full rectangle goes down as its crop does (rule 8).

part of proved

// Lifting cells and then turning the piece is the same as turning the grid and then lifting them.
pub fn lift_and_turn<C: Owned + Copy, E: EdgeValue, K: Owned + Copy>(
  grid: Grid<C, E, K>,
  cells: Set<Cell>,
  moved: Set<Cell>,
  transform: Transform,
) -> (Piece<C, E, K>, Piece<C, E, K>) {
  claim if succeeds and grid.moves_cells(transform, cells, moved) { identical(result.0, result.1) }

  (piece, at) = grid.lifted(cells)
  turned_piece = piece.transformed(transform)
  turned = grid.transformed(transform)
  (other, other_at) = turned.lifted(moved)

  proof if grid.moves_cells(transform, cells, moved) {
    turning_a_lift_gives_a_lift(grid, cells, piece, at, transform, turned, moved, turned_piece)
    there_is_one_way_to_lift(
      turned,
      moved,
      turned_piece,
      grid.rectangle_after(transform, at, piece.width, piece.height),
      other,
      other_at,
    )
  }

  (turned_piece, other)
}

// A piece that's a full rectangle is accepted wherever its crop is, and leaves the same grid.
pub fn put_down_and_paste<C: Owned + Copy, E: EdgeValue + Equal, K: Owned + Copy + Equal, F>(
  grid: Grid<C, E, K>,
  source: Grid<C, E, K>,
  cells: Set<Cell>,
  at: Cell,
  edge_rule: fn(Disagreement<Edge, E>) -> E fails F,
  corner_rule: fn(Disagreement<Corner, K>) -> K fails F,
) -> ProofOnly<Bool> {
  claim if succeeds { result }

  (piece, from) = source.lifted(cells)
  patch = source.cropped(from, piece.width, piece.height)
  if cells.is_empty() or not patch.cells().all(cell => piece.has_cell(cell)) {
    return proof_only(true)
  }

  proof a_full_rectangle_is_its_crop(source, cells, piece, from, patch, at)
  var put = copy grid, pasted = copy grid, is_put = true, is_pasted = true
  put.put_down(piece, at, edge_rule, corner_rule) catch _ { is_put = false }
  pasted.paste(patch, at, edge_rule, corner_rule) catch _ { is_pasted = false }

  spec fits = 0 <= at.x <= grid.width - patch.width and 0 <= at.y <= grid.height - patch.height
  prove if is_put { fits }
  prove if is_put { is_pasted }
  prove if is_pasted { is_put }
  proof if is_put {
    prove every cell: Cell { put.same_cell(pasted, cell) }

    prove every edge: Edge {
      if piece.is_entered_by(at, edge) { identical(put.edge(edge), pasted.edge(edge)) }
    }

    prove every edge: Edge {
      if put.has_edge(edge) { put.same_edge(pasted, edge) }
    } by {
      if patch.has_rim_edge(at, edge) { matches_from_both_sides(pasted, put, Cell(0, 0), edge) }
    }

    same_values_same_grid(put, pasted)
  }

  proof_only(is_put == is_pasted and identical(put, pasted))
}
