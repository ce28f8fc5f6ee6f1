// What the ready-made rules guarantee along a seam (rule 5).

part of proved

// With the rules that refuse, a patch that fits is accepted exactly if it agrees all around its
// rim.
pub fn paste_or_refuse<C: Owned + Copy, E: EdgeValue + Equal, K: Owned + Copy + Equal>(
  edit grid: Grid<C, E, K>,
  patch: Grid<C, E, K>,
  at: Cell,
) {
  spec fits =
    0 <= at.x <= old grid.width - patch.width and 0 <= at.y <= old grid.height - patch.height
  spec edges_agree = every edge: Edge {
    if patch.is_entered_by(at, edge) {
      (old grid).edge(edge) == patch.shifted_edge(edge, -at.x, -at.y)
    }
  }

  spec corners_agree = every corner: Corner {
    if patch.has_rim_corner(at, corner) {
      (old grid).corner(corner) == patch.shifted_corner(corner, -at.x, -at.y)
    }
  }

  claim succeeds == (fits and edges_agree and corners_agree)
  claim if fails { identical(grid, old grid) }

  grid.paste(patch, at, refuse_edge, refuse_corner)
}

// With `keep_existing`, a patch can't knock out a wall or turn a door around, seen from either
// side.
pub fn paste_within_rim<C: Owned + Copy, E: EdgeValue + Equal, K: Owned + Copy + Equal>(
  edit grid: Grid<C, E, K>,
  patch: Grid<C, E, K>,
  at: Cell,
) {
  claim every edge: Edge {
    if patch.has_rim_edge(at, edge) { identical(grid.edge(edge), (old grid).edge(edge)) }
  }

  claim every corner: Corner {
    if patch.has_rim_corner(at, corner) {
      identical(grid.corner(corner), (old grid).corner(corner))
    }
  }

  spec before = grid
  grid.paste(patch, at, keep_existing, keep_existing)

  prove every edge: Edge {
    if patch.has_rim_edge(at, edge) { identical(grid.edge(edge), before.edge(edge)) }
  } by {
    matches_from_both_sides(grid, before, Cell(0, 0), edge)
  }
}

// With `keep_existing`, the whole of a grid survives a join, including the side that was joined.
pub fn a_grid_survives_a_join<C: Owned + Copy, E: EdgeValue + Equal, K: Owned + Copy + Equal>(
  grid: Grid<C, E, K>,
  other: Grid<C, E, K>,
  side: Side,
) -> Grid<C, E, K> {
  spec at = grid.place_beside(other, side, 0)

  claim if succeeds {
    every edge: Edge { result.matches_edge(grid, at, edge) }
  }

  claim if succeeds {
    every corner: Corner { result.matches_corner(grid, at, corner) }
  }

  both = grid.joined(other, side, keep_existing, keep_existing)

  prove every edge: Edge {
    if grid.has_edge(edge) { both.matches_edge(grid, at, edge) }
  } by {
    matches_from_both_sides(both, grid, at, edge)
  }

  both
}

// With `keep_existing`, the whole of a grid survives a join at an offset. No filler can knock out a
// wall or turn a door around.
pub fn a_grid_survives_a_join_at<C: Owned + Copy, E: EdgeValue + Equal, K: Owned + Copy + Equal>(
  grid: Grid<C, E, K>,
  other: Grid<C, E, K>,
  side: Side,
  offset: Int,
  filler: Filler<C, E, K>,
) -> Grid<C, E, K> {
  spec at = grid.place_beside(other, side, offset)
  spec other_at = other.place_beside(grid, side.opposite(), -offset)

  claim if succeeds {
    every cell: Cell { result.matches_cell(grid, at, cell) }
  }

  claim if succeeds {
    every cell: Cell { result.matches_cell(other, other_at, cell) }
  }

  claim if succeeds {
    every edge: Edge { result.matches_edge(grid, at, edge) }
  }

  claim if succeeds {
    every corner: Corner { result.matches_corner(grid, at, corner) }
  }

  both = grid.joined_at(other, side, offset, filler, keep_existing, keep_existing)

  prove every cell: Cell {
    if grid.has_cell(cell) { both.matches_cell(grid, at, cell) }
  } by {
    prove both.is_joined_cell(
      grid,
      at,
      other,
      other_at,
      filler.cell,
      Cell(at.x + cell.x, at.y + cell.y),
    )
  }

  prove every cell: Cell {
    if other.has_cell(cell) { both.matches_cell(other, other_at, cell) }
  } by {
    prove both.is_joined_cell(
      grid,
      at,
      other,
      other_at,
      filler.cell,
      Cell(other_at.x + cell.x, other_at.y + cell.y),
    )
  }

  prove every edge: Edge {
    if grid.has_edge(edge) { both.matches_edge(grid, at, edge) }
  } by {
    matches_from_both_sides(both, grid, at, edge)
  }

  prove every corner: Corner {
    if grid.has_corner(corner) { both.matches_corner(grid, at, corner) }
  } by {
    prove both.is_joined_corner(
      grid,
      at,
      other,
      other_at,
      filler.corner,
      Corner(at.x + corner.x, at.y + corner.y),
    )
  }

  both
}
