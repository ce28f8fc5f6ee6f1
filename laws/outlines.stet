// An outline has exactly the edges between a region's inside and its outside (rule 6).

part of proved

// The edge between two cells is listed, from one side, exactly if one of them is in the region.
pub proof fn outlines_separate_inside_from_outside(
  region: Set<Cell>,
  cell: Cell,
  side: Side,
  neighbor: Cell,
) {
  require neighbor.x == cell.x + side.dx, neighbor.y == cell.y + side.dy

  spec is_listed = outline(region).has(cell.edge(side))
  spec is_listed_back = outline(region).has(neighbor.edge(side.opposite()))

  claim (is_listed or is_listed_back) == (region.has(cell) != region.has(neighbor))
  claim not (is_listed and is_listed_back)
}

// A pen that follows a loop never has to be lifted, and comes back to where it began.
pub proof fn loops_have_no_gaps(region: Set<Cell>, index: Size, at: Size) {
  claim if outline_loops(region).get(index) is some(edges) and at < edges.size {
    edges[at].end() == edges[if at + 1 < edges.size { at + 1 } else { 0 }].start()
  }
}
