// These have no claims, and only have the package's own claims proved for more types.

part of proved

// Generic code is proved for a sample type whose equal values are identical. This has `paste` and
// `joined` proved for floats too, where 0.0 equals -0.0 and a NaN equals nothing.
pub fn paste_and_join_floats<F>(
  edit grid: Grid<F64, Flow, F64>,
  other: Grid<F64, Flow, F64>,
  at: Cell,
  side: Side,
  edge_rule: fn(Disagreement<Edge, Flow>) -> Flow fails F,
  corner_rule: fn(Disagreement<Corner, F64>) -> F64 fails F,
) -> Grid<F64, Flow, F64> {
  grid.paste(other, at, edge_rule, corner_rule)
  grid.joined(other, side, edge_rule, corner_rule)
}

// This does the same for `joined_at`.
pub fn join_floats_at<F>(
  grid: Grid<F64, Flow, F64>,
  other: Grid<F64, Flow, F64>,
  side: Side,
  offset: Int,
  filler: Filler<F64, Flow, F64>,
  edge_rule: fn(Disagreement<Edge, Flow>) -> Flow fails F,
  corner_rule: fn(Disagreement<Corner, F64>) -> F64 fails F,
) -> Grid<F64, Flow, F64> {
  grid.joined_at(other, side, offset, filler, edge_rule, corner_rule)
}

// And this does it for `put_down`.
pub fn put_down_floats<F>(
  edit grid: Grid<F64, Flow, F64>,
  piece: Piece<F64, Flow, F64>,
  at: Cell,
  edge_rule: fn(Disagreement<Edge, Flow>) -> Flow fails F,
  corner_rule: fn(Disagreement<Corner, F64>) -> F64 fails F,
) {
  grid.put_down(piece, at, edge_rule, corner_rule)
}
