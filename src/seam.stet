// Settling what stays where two grids meet and both have a value.

part of wallgrid

// Two different values for one edge or corner of a seam. `at` is its position in the existing grid.
// An edge and both of its values are seen from the existing grid, looking toward the incoming one.
pub data Disagreement<Position: Owned, Value: Owned> {
  at: Position,
  existing: Value,
  incoming: Value,
}

// What `refuse_edge` and `refuse_corner` fail with.
pub type Conflict = edge(Edge) | corner(Corner)

Conflict is Shown {
  fn text(self) -> Text {
    match self {
      :edge(Edge { cell, side }) =>
        "the grids disagree on the {side.name} edge of cell ({cell.x}, {cell.y})"
      :corner(Corner { x, y }) => "the grids disagree on corner ({x}, {y})"
    }
  }
}

// These are ready-made rules to pass to `paste`, `joined`, `joined_at` or `put_down`.

pub fn keep_existing<Position: Owned, Value: Owned + Copy>(
  disagreement: Disagreement<Position, Value>,
) -> Value {
  claim identical(result, disagreement.existing)

  disagreement.existing
}

pub fn use_incoming<Position: Owned, Value: Owned + Copy>(
  disagreement: Disagreement<Position, Value>,
) -> Value {
  claim identical(result, disagreement.incoming)

  disagreement.incoming
}

pub fn refuse_edge<E: Owned>(disagreement: Disagreement<Edge, E>) -> E fails Conflict {
  claim fails :edge(at) and at == disagreement.at

  fail :edge(disagreement.at)
}

pub fn refuse_corner<K: Owned>(disagreement: Disagreement<Corner, K>) -> K fails Conflict {
  claim fails :corner(at) and at == disagreement.at

  fail :corner(disagreement.at)
}

// The values that are to stay along a seam, by their positions in the existing grid.
type Seam<E: Owned, K: Owned> { edges: List<(Edge, E)>, corners: List<(Corner, K)> }

// Decides what stays at these positions, if `incoming` has its north-west cell at `at`.
fn Grid.settle<C: Owned + Copy, E: EdgeValue + Equal, K: Owned + Copy + Equal, F>(
  self,
  incoming: Grid<C, E, K>,
  at: Cell,
  edges: [Edge],
  corners: [Corner],
  edge_rule: fn(Disagreement<Edge, E>) -> E fails F,
  corner_rule: fn(Disagreement<Corner, K>) -> K fails F,
) -> Seam<E, K> fails F {
  claim if succeeds {
    result.edges.size == edges.size and result.corners.size == corners.size
  }

  claim if succeeds {
    every i, edge in edges { result.edges[i].0 == edge }
  }

  claim if succeeds {
    every i, corner in corners { result.corners[i].0 == corner }
  }

  claim if succeeds {
    every (edge, value) in result.edges {
      @settles_edge(incoming, at, edge, some(value), edge_rule)
    }
  }

  claim if succeeds {
    every (corner, value) in result.corners {
      @settles_corner(incoming, at, corner, some(value), corner_rule)
    }
  }

  // An edge's refusal comes before any corner's.
  claim if fails problem {
    if every edge in edges { @edge_refusal(incoming, at, edge, edge_rule) is none } {
      any corner in corners {
        identical(@corner_refusal(incoming, at, corner, corner_rule), some(problem))
      }
    } else {
      any edge in edges {
        identical(@edge_refusal(incoming, at, edge, edge_rule), some(problem))
      }
    }
  }

  var seam = Seam<E, K> { edges: [], corners: [] }
  for edge in edges {
    offered = incoming.edge_at(edge.shifted(-at.x, -at.y))
    seam.edges.push((edge, settled(edge, @edge_at(edge), offered, edge_rule)))
  }

  for corner in corners {
    invariant every (place, value) in seam.corners {
      @settles_corner(incoming, at, place, some(value), corner_rule)
    }

    offered = incoming.corner_at(corner.shifted(-at.x, -at.y))
    prove identical(incoming.shifted_corner(corner, -at.x, -at.y), some(offered))
    stays = settled(corner, @corner_at(corner), offered, corner_rule)
    prove is_settled(some(stays), corner, some(@corner_at(corner)), some(offered), corner_rule)
    prove @settles_corner(incoming, at, corner, some(stays), corner_rule)
    seam.corners.push((corner, stays))
  }

  seam
}

fn settled<Position: Plain, Value: Owned + Equal, F>(
  at: Position,
  take existing: Value,
  take incoming: Value,
  rule: fn(Disagreement<Position, Value>) -> Value fails F,
) -> Value fails F {
  if existing == incoming { existing } else { rule(Disagreement { at, existing, incoming }) }
}

// Writes a seam into a grid in which the existing grid's north-west cell is at `origin`.
fn Grid.stitch(edit self, seam: Seam<E, K>, origin: Cell) {
  claim @width == old @width and @height == old @height
  claim identical(@cell_values, old @cell_values)
  claim every edge: Edge {
    seam.has_edge(edge, origin) or (old self).same_edge(self, edge)
  }

  claim every corner: Corner {
    seam.has_corner(corner, origin) or (old self).same_corner(self, corner)
  }

  claim if seam.has_distinct_edges() { @has_edge_values(seam.edges, origin) }
  claim if seam.has_distinct_corners() { @has_corner_values(seam.corners, origin) }

  proof edge_value_laws<E>()
  for done, (edge, value) in seam.edges {
    invariant every other: Edge {
      seam.has_edge(other, origin) or (old self).same_edge(self, other)
    }

    invariant if seam.has_distinct_edges() { @has_edge_values(seam.edges[..done], origin) }

    spec before = self
    @put_edge(edge.shifted(origin.x, origin.y), value)
    prove identical(@shifted_edge(edge, origin.x, origin.y), some(value))
    prove every other: Edge {
      is_same_edge(edge, Cell(0, 0), other)
        or identical(
          @shifted_edge(other, origin.x, origin.y),
          before.shifted_edge(other, origin.x, origin.y),
        )
    }
  }

  for done, (corner, value) in seam.corners {
    invariant every other: Corner {
      seam.has_corner(other, origin) or (old self).same_corner(self, other)
    }

    invariant if seam.has_distinct_corners() { @has_corner_values(seam.corners[..done], origin) }

    @corner_values.set(corner.x + origin.x, corner.y + origin.y, value)
  }
}

// The rest of this file is the terms that the claims about seams use.

// Whether `value` is what should stay at one place on a seam: the existing value if the two are
// equal, and otherwise the rule's answer.
pub spec fn is_settled<Position: Plain, Value: Owned + Copy + Equal, F>(
  value: Value?,
  at: Position,
  existing: Value?,
  incoming: Value?,
  rule: fn(Disagreement<Position, Value>) -> Value fails F,
) -> Bool {
  ours = existing else return false
  theirs = incoming else return false
  if ours == theirs { return identical(value, existing) }
  answer = rule(Disagreement { at, existing: ours, incoming: theirs }) catch _ { return false }
  identical(value, some(answer))
}

// These two say that of one edge or corner of this grid, if `incoming` is placed at `at`.

pub spec fn Grid.settles_edge<C: Owned + Copy, E: EdgeValue + Equal, K: Owned + Copy, F>(
  self,
  incoming: Grid<C, E, K>,
  at: Cell,
  edge: Edge,
  value: E?,
  rule: fn(Disagreement<Edge, E>) -> E fails F,
) -> Bool {
  is_settled(value, edge, @edge(edge), incoming.shifted_edge(edge, -at.x, -at.y), rule)
}

pub spec fn Grid.settles_corner<C: Owned + Copy, E: EdgeValue, K: Owned + Copy + Equal, F>(
  self,
  incoming: Grid<C, E, K>,
  at: Cell,
  corner: Corner,
  value: K?,
  rule: fn(Disagreement<Corner, K>) -> K fails F,
) -> Bool {
  is_settled(value, corner, @corner(corner), incoming.shifted_corner(corner, -at.x, -at.y), rule)
}

// What the rule fails with, if the two values differ and it does fail.
pub spec fn refusal<Position: Plain, Value: Owned + Copy + Equal, F>(
  at: Position,
  existing: Value?,
  incoming: Value?,
  rule: fn(Disagreement<Position, Value>) -> Value fails F,
) -> F? {
  ours = try existing
  theirs = try incoming
  if ours == theirs { return none }
  _ = rule(Disagreement { at, existing: ours, incoming: theirs }) catch problem { return problem }
  none
}

// These two give that for one edge or corner, as above.

pub spec fn Grid.edge_refusal<C: Owned + Copy, E: EdgeValue + Equal, K: Owned + Copy, F>(
  self,
  incoming: Grid<C, E, K>,
  at: Cell,
  edge: Edge,
  rule: fn(Disagreement<Edge, E>) -> E fails F,
) -> F? {
  refusal(edge, @edge(edge), incoming.shifted_edge(edge, -at.x, -at.y), rule)
}

pub spec fn Grid.corner_refusal<C: Owned + Copy, E: EdgeValue, K: Owned + Copy + Equal, F>(
  self,
  incoming: Grid<C, E, K>,
  at: Cell,
  corner: Corner,
  rule: fn(Disagreement<Corner, K>) -> K fails F,
) -> F? {
  refusal(corner, @corner(corner), incoming.shifted_corner(corner, -at.x, -at.y), rule)
}
