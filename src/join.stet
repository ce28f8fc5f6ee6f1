// Joining two grids side by side.

part of wallgrid

// The sides that were to be joined have these lengths, in cells.
pub data LengthMismatch { existing: Size, incoming: Size }

LengthMismatch is Shown {
  fn text(self) -> Text {
    "can't join a side of {@existing} cells to one of {@incoming}"
  }
}

// Returns a grid that has `other` attached to one `side` of this one. The line that they share is
// the seam: a rule is called once for each edge or corner there on which they differ, and returns
// what stays. The result starts at (0, 0), so joining on the north or west moves this grid's cells.
pub fn Grid.joined<C: Owned + Copy, E: EdgeValue + Equal, K: Owned + Copy + Equal, F>(
  self,
  other: Grid<C, E, K>,
  side: Side,
  edge_rule: fn(Disagreement<Edge, E>) -> E fails F,
  corner_rule: fn(Disagreement<Corner, K>) -> K fails F,
) -> Grid<C, E, K> fails LengthMismatch | F {
  spec is_across = side is :east | :west
  spec fits = if is_across { @height == other.height } else { @width == other.width }
  spec self_at =
    Cell(if side is :west { other.width } else { 0 }, if side is :north { other.height } else { 0 })
  spec other_at =
    Cell(if side is :east { @width } else { 0 }, if side is :south { @height } else { 0 })
  spec beside = Cell(other_at.x - self_at.x, other_at.y - self_at.y)

  claim never panics
  claim if not fits { fails } else if F is nothing { succeeds }
  claim if fits and fails {
    (any edge: Edge {
      @has_border_edge(side, edge) and @edge_refusal(other, beside, edge, edge_rule) is not none
    })
      or any corner: Corner {
        @has_border_corner(side, corner)
          and @corner_refusal(other, beside, corner, corner_rule) is not none
      }
  }

  claim if succeeds {
    result.width == @width + if is_across { other.width } else { 0 }
  }

  claim if succeeds {
    result.height == @height + if is_across { 0 } else { other.height }
  }

  claim if succeeds { result.matches_up_to_seam(self, self_at, side) }
  claim if succeeds { result.matches_up_to_seam(other, other_at, side.opposite()) }
  claim if succeeds {
    every edge: Edge {
      if @has_border_edge(side, edge) {
        @settles_edge(
          other,
          beside,
          edge,
          result.shifted_edge(edge, self_at.x, self_at.y),
          edge_rule,
        )
      }
    }
  }

  claim if succeeds {
    every corner: Corner {
      if @has_border_corner(side, corner) {
        @settles_corner(
          other,
          beside,
          corner,
          result.shifted_corner(corner, self_at.x, self_at.y),
          corner_rule,
        )
      }
    }
  }

  if @length(side) != other.length(side) {
    fail LengthMismatch { existing: @length(side), incoming: other.length(side) }
  }

  ours = other.attachment(side.opposite())
  at = @attachment(side).shifted(-ours.x, -ours.y)
  seam = @settle(other, at, @border(side), @border_corners(side), edge_rule, corner_rule)
  var both = if side is :east | :south {
    @followed_by(other, side)
  } else {
    other.followed_by(self, side.opposite())
  }

  spec unstitched = both
  prove every (edge, _) in seam.edges { @has_edge(edge) }
  prove every (corner, _) in seam.corners { @has_corner(corner) }
  prove ours.x + @width <= both.width and ours.y + @height <= both.height
  both.stitch(seam, ours)
  proof stitching_leaves_the_rest(unstitched, both, seam, ours, self, ours, side)
  proof stitching_leaves_the_rest(
    unstitched,
    both,
    seam,
    ours,
    other,
    @attachment(side),
    side.opposite(),
  )
  both
}

// Puts `other` to the east or the south. The line that they share has this grid's values.
fn Grid.followed_by(self, other: Grid<C, E, K>, side: Side) -> Grid<C, E, K> {
  require side is :east | :south, @length(side) == other.length(side)
  claim result.width == @attachment(side).x + other.width
  claim result.height == @attachment(side).y + other.height
  claim result.matches_up_to_seam(self, Cell(0, 0), side)
  claim result.matches_up_to_seam(other, @attachment(side), side.opposite())

  proof edge_value_laws<E>()
  at = @attachment(side)
  both = Grid.filled_by(
    at.x + other.width,
    at.y + other.height,
    cell => {
      if @has_cell(cell) { return @cell_at(cell) }
      other.cell_at(cell.shifted(-at.x, -at.y))
    },
    edge => {
      if @has_edge(edge) { return @edge_at(edge) }
      other.edge_at(edge.shifted(-at.x, -at.y))
    },
    corner => {
      if @has_corner(corner) { return @corner_at(corner) }
      other.corner_at(corner.shifted(-at.x, -at.y))
    },
  )

  prove every cell: Cell { both.matches_cell(other, at, cell) } by {
    spec moved = cell.shifted(at.x, at.y)
    prove if other.has_cell(cell) { both.has_cell(moved) and not @has_cell(moved) }
    prove if other.has_cell(cell) { moved.shifted(-at.x, -at.y) == cell }
    prove if other.has_cell(cell) {
      identical(both.cell_at(moved), other.cell_at(moved.shifted(-at.x, -at.y)))
    }

    prove if other.has_cell(cell) { identical(both.cell_at(moved), other.cell_at(cell)) }
  }

  prove every edge: Edge {
    other.has_edge_on(side.opposite(), Cell(0, 0), edge) or both.matches_edge(other, at, edge)
  } by {
    spec moved = edge.shifted(at.x, at.y)
    spec is_new = other.has_edge(edge) and not other.has_edge_on(side.opposite(), Cell(0, 0), edge)
    prove if is_new { both.has_edge(moved) and not @has_edge(moved) }
    prove if is_new {
      both.has_edge(moved.opposite()) and not @has_edge(moved.opposite())
    }

    prove if is_new and edge.side is :east | :south {
      identical(both.edge(moved), other.edge(edge))
    }

    prove if is_new and edge.side is :west | :north {
      identical(both.edge(moved.opposite()), other.edge(edge.opposite()))
    }

    prove if is_new { identical(both.edge_at(moved), other.edge_at(edge)) }
  }

  prove every corner: Corner {
    other.has_corner_on(side.opposite(), Cell(0, 0), corner)
      or both.matches_corner(other, at, corner)
  } by {
    spec moved = corner.shifted(at.x, at.y)
    spec is_new =
      other.has_corner(corner) and not other.has_corner_on(side.opposite(), Cell(0, 0), corner)
    prove if is_new { both.has_corner(moved) and not @has_corner(moved) }
    prove if is_new { moved.shifted(-at.x, -at.y) == corner }
    prove if is_new {
      identical(both.corner_at(moved), other.corner_at(moved.shifted(-at.x, -at.y)))
    }

    prove if is_new { identical(both.corner_at(moved), other.corner_at(corner)) }
  }

  both
}

// Where the north-west cell of a grid that's attached to this side ends up in the joined grid.
fn Grid.attachment(self, side: Side) -> Cell {
  match side {
    :east => Cell(@width, 0)
    :south => Cell(0, @height)
    :north | :west => Cell(0, 0)
  }
}

// Whether all of `inner` is found in this grid, apart from the edges and corners along one side.
pub spec fn Grid.matches_up_to_seam(self, inner: Grid<C, E, K>, at: Cell, side: Side) -> Bool {
  0 <= at.x <= @width - inner.width
    and 0 <= at.y <= @height - inner.height
    and (every cell: Cell { @matches_cell(inner, at, cell) })
    and (every edge: Edge {
      inner.has_edge_on(side, Cell(0, 0), edge) or @matches_edge(inner, at, edge)
    })
    and (every corner: Corner {
      inner.has_corner_on(side, Cell(0, 0), corner) or @matches_corner(inner, at, corner)
    })
}
