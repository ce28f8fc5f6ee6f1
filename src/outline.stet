// Tracing the edges around a set of cells.

part of wallgrid

// Returns the edges that have the region on one side only, each as it's seen from inside.
pub fn outline(region: Set<Cell>) -> List<Edge> {
  claim every edge: Edge { result.has(edge) == is_on_outline(region, edge) }
  claim has_no_repeats(result)

  var edges = List<Edge>()
  for cell in region {
    invariant every edge: Edge {
      edges.has(edge) == (is_on_outline(region, edge) and not _rest.has(edge.cell))
    }

    spec before = edges
    for done, side in Side.all {
      invariant every edge: Edge {
        edges.has(edge)
          == (before.has(edge)
            or (is_on_outline(region, edge) and edge.cell == cell and Int(edge.side) < done))
      }

      if neighbor_in(region, cell, side) is none { edges.push(cell.edge(side)) }
    }
  }

  edges
}

pub spec fn has_no_repeats(edges: [Edge]) -> Bool {
  every i in 0..edges.size, j in 0..i { edges[i] != edges[j] }
}

// Whether the edge's own cell is in the region, and the cell across it isn't.
pub spec fn is_on_outline(region: Set<Cell>, edge: Edge) -> Bool {
  region.has(edge.cell) and not any other in region {
    other.x == edge.cell.x + edge.side.dx and other.y == edge.cell.y + edge.side.dy
  }
}

// Returns the same edges as `outline`, in closed loops in which each edge ends where the next one
// starts. A loop keeps the region on its right, so it runs clockwise around the outside and
// counterclockwise around a hole. It never crosses between cells that only touch at a corner.
pub fn outline_loops(region: Set<Cell>) -> List<List<Edge>> {
  edges = outline(region)
  var untraced = Set.of(edges), loops = List<List<Edge>>()
  for first in edges {
    var traced = List<Edge>(), edge = first
    while untraced.swap_remove(edge) {
      decreases untraced.size

      traced.push(edge)
      edge = next_on_outline(region, edge)
    }

    if not traced.is_empty() { loops.push(traced) }
  }

  loops
}

// Turns right if the region ends ahead, left if it bulges out, and otherwise goes straight on.
fn next_on_outline(region: Set<Cell>, edge: Edge) -> Edge {
  heading = edge.side.clockwise()
  ahead = neighbor_in(region, edge.cell, heading) else return edge.cell.edge(heading)
  bulge = neighbor_in(region, ahead, edge.side) else return ahead.edge(edge.side)
  bulge.edge(heading.opposite())
}

// A neighbor beyond the range of an Int is in no region.
fn neighbor_in(region: Set<Cell>, cell: Cell, side: Side) -> Cell? {
  claim if region.has(cell) { (result is none) == is_on_outline(region, cell.edge(side)) }

  neighbor = Cell(try cell.x.checked_add(side.dx), try cell.y.checked_add(side.dy))
  if region.has(neighbor) { neighbor } else { none }
}
