// The two joins agree (rule 10).

part of proved

// With equally long sides and an offset of 0, a join at an offset is accepted wherever the plain
// join is, and gives the same grid.
pub fn join_at_zero_and_plainly<C: Owned + Copy, E: EdgeValue + Equal, K: Owned + Copy + Equal, F>(
  grid: Grid<C, E, K>,
  other: Grid<C, E, K>,
  side: Side,
  filler: Filler<C, E, K>,
  edge_rule: fn(Disagreement<Edge, E>) -> E fails F,
  corner_rule: fn(Disagreement<Corner, K>) -> K fails F,
) -> ProofOnly<Bool> {
  require if side is :east | :west {
    grid.height == other.height
  } else {
    grid.width == other.width
  }

  claim result

  at_zero: Grid<C, E, K>? = grid.joined_at(other, side, 0, filler, edge_rule, corner_rule) catch _ {
    none
  }

  plain: Grid<C, E, K>? = grid.joined(other, side, edge_rule, corner_rule) catch _ { none }

  prove (at_zero is none) == (plain is none)
  proof if at_zero is some(one) and plain is some(two) {
    prove every cell: Cell { one.same_cell(two, cell) }
    spec at = grid.place_beside(other, side, 0)
    spec other_at = other.place_beside(grid, side.opposite(), 0)
    spec beside = Cell(other_at.x - at.x, other_at.y - at.y)
    prove every corner: Corner {
      if one.has_corner(corner) { one.same_corner(two, corner) }
    } by {
      spec in_grid = Corner(corner.x - at.x, corner.y - at.y)
      spec in_other = Corner(corner.x - other_at.x, corner.y - other_at.y)
      prove one.is_joined_corner(grid, at, other, other_at, filler.corner, corner)
      if grid.shares_corner(other, beside, in_grid) {
        prove grid.has_border_corner(side, in_grid)
        prove identical(
          one.shifted_corner(in_grid, at.x, at.y),
          two.shifted_corner(in_grid, at.x, at.y),
        )
      } else if grid.has_corner(in_grid) {
        prove two.matches_corner(grid, at, in_grid)
      } else {
        prove other.has_corner(in_other)
        prove two.matches_corner(other, other_at, in_other)
      }
    }

    prove every edge: Edge {
      if one.has_edge(edge) and edge.side != side.opposite() { one.same_edge(two, edge) }
    } by {
      spec in_grid = Cell(edge.cell.x - at.x, edge.cell.y - at.y).edge(edge.side)
      spec in_other = Cell(edge.cell.x - other_at.x, edge.cell.y - other_at.y).edge(edge.side)
      prove one.is_joined_edge(grid, at, other, other_at, filler.edge, edge)
      if grid.shares_edge(other, beside, side, in_grid) {
        prove grid.has_border_edge(side, in_grid)
        prove identical(
          one.shifted_edge(in_grid, at.x, at.y),
          two.shifted_edge(in_grid, at.x, at.y),
        )
      } else if grid.has_edge(in_grid) {
        prove not other.has_edge(in_other)
        prove two.matches_edge(grid, at, in_grid)
      } else {
        prove other.has_edge(in_other)
        prove two.matches_edge(other, other_at, in_other)
      }
    }

    prove every edge: Edge {
      if one.has_edge(edge) { one.same_edge(two, edge) }
    } by {
      matches_from_both_sides(two, one, Cell(0, 0), edge)
    }

    same_values_same_grid(one, two)
  }

  proof_only(identical(at_zero, plain))
}
