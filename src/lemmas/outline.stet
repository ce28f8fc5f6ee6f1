// Lemmas about tracing a region's loops.

part of wallgrid

// Each edge of the outline is either traced, once, or untraced.
spec fn is_shared_out(region: Set<Cell>, traced: [Edge], untraced: Set<Edge>) -> Bool {
  has_no_repeats(traced)
    and (every edge in traced { not untraced.has(edge) })
    and every edge: Edge {
      is_on_outline(region, edge) == (traced.has(edge) or untraced.has(edge))
    }
}

// Only one edge leads to any other.
proof fn loops_never_merge(region: Set<Cell>) {
  claim every one: Edge, other: Edge, to: Edge {
    if leads_to(region, one, to) and leads_to(region, other, to) { one == other }
  }
}
