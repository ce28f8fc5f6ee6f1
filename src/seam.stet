// Settling what stays where two grids meet and both have a value.

part of wallgrid

// Two different values for one edge or corner of a seam. `at` is its position in the existing grid.
// An edge and both of its values are seen from the existing grid, looking toward the incoming one.
pub data Disagreement<Position: Owned, Value: Owned> {
  at: Position,
  existing: Value,
  incoming: Value,
}

// What `refuse_edge` and `refuse_corner` fail with.
pub type Conflict = edge(Edge) | corner(Corner)

Conflict is Shown {
  fn text(self) -> Text {
    match self {
      :edge(Edge { cell, side }) =>
        "the grids disagree on the {side.name} edge of cell ({cell.x}, {cell.y})"
      :corner(Corner { x, y }) => "the grids disagree on corner ({x}, {y})"
    }
  }
}

// These are ready-made rules to pass to `paste` or `joined`.

pub fn keep_existing<Position: Owned, Value: Owned + Copy>(
  disagreement: Disagreement<Position, Value>,
) -> Value {
  disagreement.existing
}

pub fn use_incoming<Position: Owned, Value: Owned + Copy>(
  disagreement: Disagreement<Position, Value>,
) -> Value {
  disagreement.incoming
}

pub fn refuse_edge<E: Owned>(disagreement: Disagreement<Edge, E>) -> E fails Conflict {
  fail :edge(disagreement.at)
}

pub fn refuse_corner<K: Owned>(disagreement: Disagreement<Corner, K>) -> K fails Conflict {
  fail :corner(disagreement.at)
}

// The values that are to stay along a seam, by their positions in the existing grid.
type Seam<E: Owned, K: Owned> { edges: List<(Edge, E)>, corners: List<(Corner, K)> }

// Decides what stays at these positions, if `incoming` has its north-west cell at `at`.
fn Grid.settle<C: Owned + Copy, E: EdgeValue + Equal, K: Owned + Copy + Equal, F>(
  self,
  incoming: Grid<C, E, K>,
  at: Cell,
  edges: [Edge],
  corners: [Corner],
  edge_rule: fn(Disagreement<Edge, E>) -> E fails F,
  corner_rule: fn(Disagreement<Corner, K>) -> K fails F,
) -> Seam<E, K> fails F {
  claim if succeeds {
    result.edges.size == edges.size and result.corners.size == corners.size
  }

  claim if succeeds {
    every i, edge in edges { result.edges[i].0 == edge }
  }

  claim if succeeds {
    every i, corner in corners { result.corners[i].0 == corner }
  }

  var seam = Seam<E, K> { edges: [], corners: [] }
  for edge in edges {
    offered = incoming.edge_at(edge.shifted(-at.x, -at.y))
    seam.edges.push((edge, settled(edge, @edge_at(edge), offered, edge_rule)))
  }

  for corner in corners {
    offered = incoming.corner_at(corner.shifted(-at.x, -at.y))
    seam.corners.push((corner, settled(corner, @corner_at(corner), offered, corner_rule)))
  }

  seam
}

fn settled<Position: Plain, Value: Owned + Equal, F>(
  at: Position,
  take existing: Value,
  take incoming: Value,
  rule: fn(Disagreement<Position, Value>) -> Value fails F,
) -> Value fails F {
  if existing == incoming { existing } else { rule(Disagreement { at, existing, incoming }) }
}

// Writes a seam into a grid in which the existing grid's north-west cell is at `origin`.
fn Grid.stitch(edit self, seam: Seam<E, K>, origin: Cell) {
  claim @width == old @width and @height == old @height
  claim identical(@cell_values, old @cell_values)
  claim every edge: Edge {
    seam.has_edge(edge, origin) or (old self).same_edge(self, edge)
  }

  claim every corner: Corner {
    seam.has_corner(corner, origin) or (old self).same_corner(self, corner)
  }

  for (edge, value) in seam.edges {
    invariant every other: Edge {
      seam.has_edge(other, origin) or (old self).same_edge(self, other)
    }

    @put_edge(edge.shifted(origin.x, origin.y), value)
  }

  for (corner, value) in seam.corners {
    invariant every other: Corner {
      seam.has_corner(other, origin) or (old self).same_corner(self, other)
    }

    @corner_values.set(corner.x + origin.x, corner.y + origin.y, value)
  }
}
