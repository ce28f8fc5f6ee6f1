// Joining two grids at an offset, whatever the lengths of their sides.

part of wallgrid

// What `joined_at` puts where neither grid has a value. `edge` is seen looking east or south.
pub data Filler<C: Owned, E: Owned, K: Owned> { cell: C, edge: E, corner: K }

// Returns the smallest grid that holds this one, and `other` against one `side` of it. `offset` is
// how far south of this grid's first row the other's lies, or on the north or south, how far east
// of its first column. The sides have to touch, if only at a corner, and the stretch that they
// share is the seam, as in `joined`. The result starts at (0, 0), so a negative offset moves this
// grid's cells too.
pub fn Grid.joined_at<C: Owned + Copy, E: EdgeValue + Equal, K: Owned + Copy + Equal, F>(
  self,
  other: Grid<C, E, K>,
  side: Side,
  offset: Int,
  filler: Filler<C, E, K>,
  edge_rule: fn(Disagreement<Edge, E>) -> E fails F,
  corner_rule: fn(Disagreement<Corner, K>) -> K fails F,
) -> Grid<C, E, K> fails OutOfBounds | F {
  spec touches = @touches(other, side, offset)
  spec self_at = @place_beside(other, side, offset)
  spec other_at = other.place_beside(self, side.opposite(), -offset)
  spec beside = Cell(other_at.x - self_at.x, other_at.y - self_at.y)

  claim if not touches { fails } else if F is nothing { succeeds }
  claim if touches and fails {
    (any edge: Edge {
      @shares_edge(other, beside, side, edge)
        and @edge_refusal(other, beside, edge, edge_rule) is not none
    })
      or any corner: Corner {
        @corner_refusal(other, beside, corner, corner_rule) is not none
      }
  }

  claim if succeeds {
    result.width == max(self_at.x + @width, other_at.x + other.width)
      and result.height == max(self_at.y + @height, other_at.y + other.height)
  }

  claim if succeeds {
    every cell: Cell {
      result.is_joined_cell(self, self_at, other, other_at, filler.cell, cell)
    }
  }

  claim if succeeds {
    every edge: Edge {
      result.is_joined_edge(self, self_at, other, other_at, filler.edge, edge)
    }
  }

  claim if succeeds {
    every corner: Corner {
      result.is_joined_corner(self, self_at, other, other_at, filler.corner, corner)
    }
  }

  claim if succeeds {
    every edge: Edge {
      if @shares_edge(other, beside, side, edge) {
        @settles_edge(
          other,
          beside,
          edge,
          result.shifted_edge(edge, self_at.x, self_at.y),
          edge_rule,
        )
      }
    }
  }

  claim if succeeds {
    every corner: Corner {
      if @shares_corner(other, beside, corner) {
        @settles_corner(
          other,
          beside,
          corner,
          result.shifted_corner(corner, self_at.x, self_at.y),
          corner_rule,
        )
      }
    }
  }

  if not (-other.length(side) <= offset <= @length(side)) { fail @out_of_bounds() }

  layout = @layout(other, side, offset)
  (from, to) = (max(offset, 0), min(offset + other.length(side), @length(side)))
  (edges, corners) = (@border(side), @border_corners(side))
  prove every edge in edges[from..to] { @shares_edge(other, layout.beside, side, edge) }
  prove every corner in corners[from..to + 1] { @shares_corner(other, layout.beside, corner) }
  seam =
    @settle(other, layout.beside, edges[from..to], corners[from..to + 1], edge_rule, corner_rule)

  prove layout.width == max(self_at.x + @width, other_at.x + other.width)
  prove layout.height == max(self_at.y + @height, other_at.y + other.height)

  // A caller's `claim never panics` covers this call's `require`, but not one inside `filled`.
  var both = Grid.uniform(layout.width, layout.height, filler.cell, filler.edge, filler.corner)

  // The grids go over the filler, so they keep the edges and corners that they share with spare
  // cells.
  both.overwrite(other, layout.other_at)
  both.overwrite(self, layout.self_at)
  prove every (edge, _) in seam.edges { @has_edge(edge) }
  prove every (corner, _) in seam.corners { @has_corner(corner) }
  prove layout.self_at.x + @width <= both.width and layout.self_at.y + @height <= both.height
  both.stitch(seam, layout.self_at)
  both
}

// The rest of this file is the terms that the claims about joining at an offset use.

// These two say that both grids have a position, if `other` is placed at `at`.

// The edge has to be named looking toward `side`.
pub spec fn Grid.shares_edge(self, other: Grid<C, E, K>, at: Cell, side: Side, edge: Edge) -> Bool {
  edge.side == side and @has_edge(edge) and other.shifted_edge(edge, -at.x, -at.y) is not none
}

pub spec fn Grid.shares_corner(self, other: Grid<C, E, K>, at: Cell, corner: Corner) -> Bool {
  @has_corner(corner) and other.shifted_corner(corner, -at.x, -at.y) is not none
}

// These three say that a position has a grid's value if only that grid has one there, and the
// filler's if neither does. They never both have a cell.

pub spec fn Grid.is_joined_cell(
  self,
  a: Grid<C, E, K>,
  a_at: Cell,
  b: Grid<C, E, K>,
  b_at: Cell,
  filler: C,
  cell: Cell,
) -> Bool {
  match (a.shifted_cell(cell, -a_at.x, -a_at.y), b.shifted_cell(cell, -b_at.x, -b_at.y)) {
    (some(_), some(_)) => false
    (some(value), none) | (none, some(value)) => identical(@cell(cell), some(value))
    (none, none) => not @has_cell(cell) or identical(@cell(cell), some(filler))
  }
}

pub spec fn Grid.is_joined_edge(
  self,
  a: Grid<C, E, K>,
  a_at: Cell,
  b: Grid<C, E, K>,
  b_at: Cell,
  filler: E,
  edge: Edge,
) -> Bool {
  match (a.shifted_edge(edge, -a_at.x, -a_at.y), b.shifted_edge(edge, -b_at.x, -b_at.y)) {
    (some(_), some(_)) => true
    (some(value), none) | (none, some(value)) => identical(@edge(edge), some(value))
    (none, none) =>
      not @has_edge(edge) or edge.side is :west | :north or identical(@edge(edge), some(filler))
  }
}

pub spec fn Grid.is_joined_corner(
  self,
  a: Grid<C, E, K>,
  a_at: Cell,
  b: Grid<C, E, K>,
  b_at: Cell,
  filler: K,
  corner: Corner,
) -> Bool {
  match (a.shifted_corner(corner, -a_at.x, -a_at.y), b.shifted_corner(corner, -b_at.x, -b_at.y)) {
    (some(_), some(_)) => true
    (some(value), none) | (none, some(value)) => identical(@corner(corner), some(value))
    (none, none) => not @has_corner(corner) or identical(@corner(corner), some(filler))
  }
}
