// Settling what stays where two grids meet and both have a value.

part of wallgrid

// Two different values for one edge or corner of a seam. `at` is its position in the existing grid.
// An edge and both of its values are seen from the existing grid, looking toward the incoming one.
pub data Disagreement<Position: Owned, Value: Owned> {
  at: Position,
  existing: Value,
  incoming: Value,
}

// What `refuse_edge` and `refuse_corner` fail with.
pub type Conflict = edge(Edge) | corner(Corner)

Conflict is Shown {
  fn text(self) -> Text {
    match self {
      :edge(Edge { cell, side }) =>
        "the grids disagree on the {side.name} edge of cell ({cell.x}, {cell.y})"
      :corner(Corner { x, y }) => "the grids disagree on corner ({x}, {y})"
    }
  }
}

// These are ready-made rules to pass to `paste` or `joined`.

pub fn keep_existing<Position: Owned, Value: Owned + Copy>(
  disagreement: Disagreement<Position, Value>,
) -> Value {
  disagreement.existing
}

pub fn use_incoming<Position: Owned, Value: Owned + Copy>(
  disagreement: Disagreement<Position, Value>,
) -> Value {
  disagreement.incoming
}

pub fn refuse_edge<E: Owned>(disagreement: Disagreement<Edge, E>) -> E fails Conflict {
  fail :edge(disagreement.at)
}

pub fn refuse_corner<K: Owned>(disagreement: Disagreement<Corner, K>) -> K fails Conflict {
  fail :corner(disagreement.at)
}

// The arguments and the result are as `edge` sees them. The rule is asked facing `toward_incoming`.
fn settled_edge<E: EdgeValue + Equal, F>(
  edge: Edge,
  toward_incoming: Side,
  take existing: E,
  take incoming: E,
  rule: fn(Disagreement<Edge, E>) -> E fails F,
) -> E fails F {
  if edge.side == toward_incoming { return settled(edge, existing, incoming, rule) }
  settled(edge.opposite(), existing.reversed(), incoming.reversed(), rule).reversed()
}

fn settled<Position: Plain, Value: Owned + Equal, F>(
  at: Position,
  take existing: Value,
  take incoming: Value,
  rule: fn(Disagreement<Position, Value>) -> Value fails F,
) -> Value fails F {
  if existing == incoming { existing } else { rule(Disagreement { at, existing, incoming }) }
}
