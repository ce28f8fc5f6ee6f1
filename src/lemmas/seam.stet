// Lemmas about writing a settled seam into a grid.

part of wallgrid

spec fn Seam.has_edge(self, edge: Edge, origin: Cell) -> Bool {
  any entry in @edges { is_same_edge(entry.0, origin, edge) }
}

spec fn Seam.has_corner(self, corner: Corner, origin: Cell) -> Bool {
  any entry in @corners {
    entry.0.x + origin.x == corner.x and entry.0.y + origin.y == corner.y
  }
}

spec fn Seam.has_distinct_edges(self) -> Bool {
  every i in 0..@edges.size, j in 0..i { not is_same_edge(@edges[i].0, Cell(0, 0), @edges[j].0) }
}

spec fn Seam.has_distinct_corners(self) -> Bool {
  every i in 0..@corners.size, j in 0..i { @corners[i].0 != @corners[j].0 }
}

spec fn Grid.has_edge_values(self, entries: [(Edge, E)], origin: Cell) -> Bool {
  every (edge, value) in entries {
    identical(@shifted_edge(edge, origin.x, origin.y), some(value))
  }
}

spec fn Grid.has_corner_values(self, entries: [(Corner, K)], origin: Cell) -> Bool {
  every (corner, value) in entries {
    identical(@shifted_corner(corner, origin.x, origin.y), some(value))
  }
}

proof fn stitching_leaves_the_rest<C: Owned + Copy, E: EdgeValue, K: Owned + Copy>(
  before: Grid<C, E, K>,
  after: Grid<C, E, K>,
  seam: Seam<E, K>,
  origin: Cell,
  inner: Grid<C, E, K>,
  at: Cell,
  side: Side,
) {
  require before.matches_up_to_seam(inner, at, side)
  require after.width == before.width,
    after.height == before.height,
    identical(after.cell_values, before.cell_values)
  require every edge: Edge { seam.has_edge(edge, origin) or before.same_edge(after, edge) }
  require every corner: Corner {
    seam.has_corner(corner, origin) or before.same_corner(after, corner)
  }

  require every edge: Edge {
    if seam.has_edge(edge, origin) { inner.has_edge_on(side, at, edge) }
  }

  require every corner: Corner {
    if seam.has_corner(corner, origin) { inner.has_corner_on(side, at, corner) }
  }

  claim after.matches_up_to_seam(inner, at, side)

  prove every corner: Corner {
    inner.has_corner_on(side, Cell(0, 0), corner) or after.matches_corner(inner, at, corner)
  } by {
    prove not seam.has_corner(corner.shifted(at.x, at.y), origin)
  }
}
