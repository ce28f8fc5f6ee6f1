// Tracing the edges around a set of cells.

part of wallgrid

// Returns the edges that have the region on one side only, each as it's seen from inside.
pub fn outline(region: Set<Cell>) -> List<Edge> {
  claim never panics
  claim every edge: Edge { result.has(edge) == is_on_outline(region, edge) }
  claim has_no_repeats(result)

  var edges = List<Edge>()
  for cell in region {
    invariant every edge: Edge {
      edges.has(edge) == (is_on_outline(region, edge) and not _rest.has(edge.cell))
    }

    spec before = edges
    for done, side in Side.all {
      invariant every edge: Edge {
        edges.has(edge)
          == (before.has(edge)
            or (is_on_outline(region, edge) and edge.cell == cell and Int(edge.side) < done))
      }

      if neighbor_in(region, cell, side) is none { edges.push(cell.edge(side)) }
    }
  }

  edges
}

// Whether the edge's own cell is in the region, and the cell across it isn't.
pub spec fn is_on_outline(region: Set<Cell>, edge: Edge) -> Bool {
  region.has(edge.cell) and not any other in region {
    other.x == edge.cell.x + edge.side.dx and other.y == edge.cell.y + edge.side.dy
  }
}

// Returns the same edges as `outline`, in closed loops in which each edge ends where the next one
// starts. A loop keeps the region on its right, so it runs clockwise around the outside and
// counterclockwise around a hole. It never crosses between cells that only touch at a corner.
pub fn outline_loops(region: Set<Cell>) -> List<List<Edge>> {
  claim never panics
  claim every edge: Edge { flattened(result).has(edge) == is_on_outline(region, edge) }
  claim has_no_repeats(flattened(result))
  claim every edges in result { is_closed_loop(region, edges) }
  claim terminates

  edges = outline(region)
  var untraced = Set.of(edges), loops = List<List<Edge>>()
  for done, first in edges {
    invariant every i in 0..done { not untraced.has(edges[i]) }
    invariant is_shared_out(region, flattened(loops), untraced)
    invariant every earlier in loops { is_closed_loop(region, earlier) }

    // What's left is whole loops, so a walk through it can only stop where it began.
    invariant every from: Edge, to: Edge {
      if untraced.has(from) and leads_to(region, from, to) { untraced.has(to) }
    }

    var traced = List<Edge>(), edge = first
    while untraced.swap_remove(edge) {
      invariant every i in 0..done { not untraced.has(edges[i]) }
      invariant is_shared_out(region, flattened(loops) + traced, untraced)
      invariant is_path(region, traced)
      invariant if traced.is_empty() {
        edge == first
      } else {
        traced[0] == first
          and not untraced.has(first)
          and not untraced.has(traced[traced.size - 1])
          and leads_to(region, traced[traced.size - 1], edge)
          and (edge == first or untraced.has(edge))
      }

      invariant every from: Edge, to: Edge {
        if untraced.has(from) and leads_to(region, from, to) {
          untraced.has(to) or (to == first and not traced.is_empty())
        }
      }

      decreases untraced.size

      proof loops_never_merge(region)
      traced.push(edge)
      edge = next_on_outline(region, edge)
    }

    proof loops_never_merge(region)
    if not traced.is_empty() { loops.push(traced) }
  }

  loops
}

pub spec fn flattened(loops: [List<Edge>]) -> [Edge] { loops.flat_map(edges => edges) }

pub spec fn is_closed_loop(region: Set<Cell>, edges: [Edge]) -> Bool {
  edges.size > 0 and is_path(region, edges) and leads_to(region, edges[edges.size - 1], edges[0])
}

pub spec fn is_path(region: Set<Cell>, edges: [Edge]) -> Bool {
  every i in 1..edges.size { leads_to(region, edges[i - 1], edges[i]) }
}

// Whether both edges are on the outline, and `to` starts where `from` ends. It may only belong to
// another cell if the region carries on straight ahead, and not just through that corner.
pub spec fn leads_to(region: Set<Cell>, from: Edge, to: Edge) -> Bool {
  is_on_outline(region, from)
    and is_on_outline(region, to)
    and from.end_point() == to.start_point()
    and (to.cell == from.cell or not is_on_outline(region, from.cell.edge(from.side.clockwise())))
}

// Turns right if the region ends ahead, left if it bulges out, and otherwise goes straight on.
fn next_on_outline(region: Set<Cell>, edge: Edge) -> Edge {
  claim if is_on_outline(region, edge) { leads_to(region, edge, result) }

  heading = edge.side.clockwise()
  ahead = neighbor_in(region, edge.cell, heading) else return edge.cell.edge(heading)
  bulge = neighbor_in(region, ahead, edge.side) else return ahead.edge(edge.side)
  bulge.edge(heading.opposite())
}

// A neighbor beyond the range of an Int is in no region.
fn neighbor_in(region: Set<Cell>, cell: Cell, side: Side) -> Cell? {
  claim if region.has(cell) { (result is none) == is_on_outline(region, cell.edge(side)) }

  neighbor = Cell(try cell.x.checked_add(side.dx), try cell.y.checked_add(side.dy))
  if region.has(neighbor) { neighbor } else { none }
}
