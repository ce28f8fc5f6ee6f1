// Joining two grids side by side.

part of wallgrid

// The sides that were to be joined have these lengths, in cells.
pub data LengthMismatch { existing: Size, incoming: Size }

LengthMismatch is Shown {
  fn text(self) -> Text {
    "can't join a side of {@existing} cells to one of {@incoming}"
  }
}

// Returns a grid that has `other` attached to one `side` of this one. The line that they share is
// the seam: a rule is called once for each edge or corner there on which they differ, and returns
// what stays. The result starts at (0, 0), so joining on the north or west moves this grid's cells.
pub fn Grid.joined<C: Owned + Copy, E: EdgeValue + Equal, K: Owned + Copy + Equal, F>(
  self,
  other: Grid<C, E, K>,
  side: Side,
  edge_rule: fn(Disagreement<Edge, E>) -> E fails F,
  corner_rule: fn(Disagreement<Corner, K>) -> K fails F,
) -> Grid<C, E, K> fails LengthMismatch | F {
  spec fits = if side is :east | :west { @height == other.height } else { @width == other.width }
  spec self_at = @place_beside(other, side, 0)
  spec other_at = other.place_beside(self, side.opposite(), 0)
  spec beside = Cell(other_at.x - self_at.x, other_at.y - self_at.y)

  claim never panics
  claim if not fits { fails } else if F is nothing { succeeds }
  claim if fits and fails {
    (any edge: Edge {
      @has_border_edge(side, edge) and @edge_refusal(other, beside, edge, edge_rule) is not none
    })
      or any corner: Corner {
        @has_border_corner(side, corner)
          and @corner_refusal(other, beside, corner, corner_rule) is not none
      }
  }

  claim if succeeds {
    result.width == max(self_at.x + @width, other_at.x + other.width)
      and result.height == max(self_at.y + @height, other_at.y + other.height)
  }

  claim if succeeds { result.matches_up_to_seam(self, self_at, side) }
  claim if succeeds { result.matches_up_to_seam(other, other_at, side.opposite()) }
  claim if succeeds {
    every edge: Edge {
      if @has_border_edge(side, edge) {
        @settles_edge(
          other,
          beside,
          edge,
          result.shifted_edge(edge, self_at.x, self_at.y),
          edge_rule,
        )
      }
    }
  }

  claim if succeeds {
    every corner: Corner {
      if @has_border_corner(side, corner) {
        @settles_corner(
          other,
          beside,
          corner,
          result.shifted_corner(corner, self_at.x, self_at.y),
          corner_rule,
        )
      }
    }
  }

  if @length(side) != other.length(side) {
    fail LengthMismatch { existing: @length(side), incoming: other.length(side) }
  }

  layout = @layout(other, side, 0)
  seam = @settle(other, layout.beside, @border(side), @border_corners(side), edge_rule, corner_rule)

  // There's no filler to lay the grids over, as `joined_at` does, but they leave no gap. So each
  // value is copied once, starting with the grid that's at (0, 0).
  var both = if side is :east | :south {
    @followed_by(other, layout.other_at, side)
  } else {
    other.followed_by(self, layout.self_at, side.opposite())
  }

  spec unstitched = both
  prove every (edge, _) in seam.edges { @has_edge(edge) }
  prove every (corner, _) in seam.corners { @has_corner(corner) }
  prove layout.self_at.x + @width <= both.width and layout.self_at.y + @height <= both.height
  both.stitch(seam, layout.self_at)
  proof stitching_leaves_the_rest(unstitched, both, seam, self_at, self, self_at, side)
  proof stitching_leaves_the_rest(unstitched, both, seam, self_at, other, other_at, side.opposite())
  both
}

// Puts `other` at `at`, which is against the east or the south side. The line that they share has
// this grid's values.
fn Grid.followed_by(self, other: Grid<C, E, K>, at: Cell, side: Side) -> Grid<C, E, K> {
  require side is :east | :south, @length(side) == other.length(side)
  require at == if side is :east { Cell(@width, 0) } else { Cell(0, @height) }
  claim result.width == at.x + other.width and result.height == at.y + other.height
  claim result.matches_up_to_seam(self, Cell(0, 0), side)
  claim result.matches_up_to_seam(other, at, side.opposite())

  proof edge_value_laws<E>()
  both = Grid.filled_by(
    at.x + other.width,
    at.y + other.height,
    cell => {
      if @has_cell(cell) { return @cell_at(cell) }
      other.cell_at(cell.shifted(-at.x, -at.y))
    },
    edge => {
      if @has_edge(edge) { return @edge_at(edge) }
      other.edge_at(edge.shifted(-at.x, -at.y))
    },
    corner => {
      if @has_corner(corner) { return @corner_at(corner) }
      other.corner_at(corner.shifted(-at.x, -at.y))
    },
  )

  prove every cell: Cell { both.matches_cell(other, at, cell) } by {
    spec moved = cell.shifted(at.x, at.y)
    prove if other.has_cell(cell) { both.has_cell(moved) and not @has_cell(moved) }
    prove if other.has_cell(cell) { moved.shifted(-at.x, -at.y) == cell }
    prove if other.has_cell(cell) {
      identical(both.cell_at(moved), other.cell_at(moved.shifted(-at.x, -at.y)))
    }

    prove if other.has_cell(cell) { identical(both.cell_at(moved), other.cell_at(cell)) }
  }

  prove every edge: Edge {
    other.has_edge_on(side.opposite(), Cell(0, 0), edge) or both.matches_edge(other, at, edge)
  } by {
    spec moved = edge.shifted(at.x, at.y)
    spec is_new = other.has_edge(edge) and not other.has_edge_on(side.opposite(), Cell(0, 0), edge)
    prove if is_new { both.has_edge(moved) and not @has_edge(moved) }
    prove if is_new {
      both.has_edge(moved.opposite()) and not @has_edge(moved.opposite())
    }

    prove if is_new and edge.side is :east | :south {
      identical(both.edge(moved), other.edge(edge))
    }

    prove if is_new and edge.side is :west | :north {
      identical(both.edge(moved.opposite()), other.edge(edge.opposite()))
    }

    prove if is_new { identical(both.edge_at(moved), other.edge_at(edge)) }
  }

  prove every corner: Corner {
    other.has_corner_on(side.opposite(), Cell(0, 0), corner)
      or both.matches_corner(other, at, corner)
  } by {
    spec moved = corner.shifted(at.x, at.y)
    spec is_new =
      other.has_corner(corner) and not other.has_corner_on(side.opposite(), Cell(0, 0), corner)
    prove if is_new { both.has_corner(moved) and not @has_corner(moved) }
    prove if is_new { moved.shifted(-at.x, -at.y) == corner }
    prove if is_new {
      identical(both.corner_at(moved), other.corner_at(moved.shifted(-at.x, -at.y)))
    }

    prove if is_new { identical(both.corner_at(moved), other.corner_at(corner)) }
  }

  both
}

// Whether all of `inner` is found in this grid, apart from the edges and corners along one side.
pub spec fn Grid.matches_up_to_seam(self, inner: Grid<C, E, K>, at: Cell, side: Side) -> Bool {
  0 <= at.x <= @width - inner.width
    and 0 <= at.y <= @height - inner.height
    and (every cell: Cell { @matches_cell(inner, at, cell) })
    and (every edge: Edge {
      inner.has_edge_on(side, Cell(0, 0), edge) or @matches_edge(inner, at, edge)
    })
    and (every corner: Corner {
      inner.has_corner_on(side, Cell(0, 0), corner) or @matches_corner(inner, at, corner)
    })
}
