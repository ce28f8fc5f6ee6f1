// Definitions and lemmas that only proofs use. None of this is compiled.

part of wallgrid

// Makes EdgeValue's laws known for all values at once.
internal proof fn edge_value_laws<E: EdgeValue>() {
  claim every value: E { identical(value.reversed().reversed(), value) } by {
    prove value.keeps_laws()
  }

  claim every value: E { identical(value.mirrored().mirrored(), value) } by {
    prove value.keeps_laws()
  }

  claim every value: E {
    identical(value.mirrored().reversed(), value.reversed().mirrored())
  } by {
    prove value.keeps_laws()
  }
}

// These three say that the other grid has this one's value, if this one has the position.

internal spec fn Grid.same_cell(self, other: Grid<C, E, K>, cell: Cell) -> Bool {
  not @has_cell(cell) or identical(@cell(cell), other.cell(cell))
}

internal spec fn Grid.same_edge(self, other: Grid<C, E, K>, edge: Edge) -> Bool {
  not @has_edge(edge) or identical(@edge(edge), other.edge(edge))
}

internal spec fn Grid.same_corner(self, other: Grid<C, E, K>, corner: Corner) -> Bool {
  not @has_corner(corner) or identical(@corner(corner), other.corner(corner))
}

// A grid is nothing but its size and what can be read from it.
internal proof fn same_values_same_grid<C: Owned + Copy, E: EdgeValue, K: Owned + Copy>(
  a: Grid<C, E, K>,
  b: Grid<C, E, K>,
) {
  require a.width == b.width, a.height == b.height
  require every cell: Cell { a.same_cell(b, cell) }
  require every edge: Edge { a.same_edge(b, edge) }
  require every corner: Corner { a.same_corner(b, corner) }
  claim identical(a, b)

  prove every x in 0..=a.width, y in 0..=a.height {
    a.cell_values.agrees_at(b.cell_values, x, y)
      and a.corner_values.agrees_at(b.corner_values, x, y)
      and a.eastward.agrees_at(b.eastward, x, y)
      and a.southward.agrees_at(b.southward, x, y)
  } by {
    prove a.same_cell(b, Cell(x, y)) and a.same_corner(b, Corner(x, y))
    prove a.same_edge(b, Cell(x - 1, y).edge(:east)) and a.same_edge(b, Cell(x, y - 1).edge(:south))
  }

  same_values_same_plane(a.cell_values, b.cell_values)
  same_values_same_plane(a.eastward, b.eastward)
  same_values_same_plane(a.southward, b.southward)
  same_values_same_plane(a.corner_values, b.corner_values)
}

spec fn Seam.has_edge(self, edge: Edge, origin: Cell) -> Bool {
  any entry in @edges { is_same_edge(entry.0, origin, edge) }
}

// Compares midpoints, so it doesn't matter which side either edge is named from.
spec fn is_same_edge(a: Edge, origin: Cell, b: Edge) -> Bool {
  2 * (a.cell.x + origin.x) + a.side.dx == 2 * b.cell.x + b.side.dx
    and 2 * (a.cell.y + origin.y) + a.side.dy == 2 * b.cell.y + b.side.dy
}

spec fn Seam.has_corner(self, corner: Corner, origin: Cell) -> Bool {
  any entry in @corners {
    entry.0.x + origin.x == corner.x and entry.0.y + origin.y == corner.y
  }
}

spec fn Seam.has_distinct_edges(self) -> Bool {
  every i in 0..@edges.size, j in 0..i { not is_same_edge(@edges[i].0, Cell(0, 0), @edges[j].0) }
}

spec fn Seam.has_distinct_corners(self) -> Bool {
  every i in 0..@corners.size, j in 0..i { @corners[i].0 != @corners[j].0 }
}

spec fn Grid.has_edge_values(self, entries: [(Edge, E)], origin: Cell) -> Bool {
  every (edge, value) in entries {
    identical(@shifted_edge(edge, origin.x, origin.y), some(value))
  }
}

spec fn Grid.has_corner_values(self, entries: [(Corner, K)], origin: Cell) -> Bool {
  every (corner, value) in entries {
    identical(@shifted_corner(corner, origin.x, origin.y), some(value))
  }
}

proof fn stitching_leaves_the_rest<C: Owned + Copy, E: EdgeValue, K: Owned + Copy>(
  before: Grid<C, E, K>,
  after: Grid<C, E, K>,
  seam: Seam<E, K>,
  origin: Cell,
  piece: Grid<C, E, K>,
  at: Cell,
  side: Side,
) {
  require before.shows_up_to_seam(piece, at, side)
  require after.width == before.width,
    after.height == before.height,
    identical(after.cell_values, before.cell_values)
  require every edge: Edge { seam.has_edge(edge, origin) or before.same_edge(after, edge) }
  require every corner: Corner {
    seam.has_corner(corner, origin) or before.same_corner(after, corner)
  }

  require every edge: Edge {
    if seam.has_edge(edge, origin) { piece.has_edge_on(side, at, edge) }
  }

  require every corner: Corner {
    if seam.has_corner(corner, origin) { piece.has_corner_on(side, at, corner) }
  }

  claim after.shows_up_to_seam(piece, at, side)

  prove every corner: Corner {
    piece.has_corner_on(side, Cell(0, 0), corner) or after.shows_corner(piece, at, corner)
  } by {
    prove not seam.has_corner(corner.shifted(at.x, at.y), origin)
  }
}

// Each edge of the outline is either traced, once, or untraced.
spec fn is_shared_out(region: Set<Cell>, traced: [Edge], untraced: Set<Edge>) -> Bool {
  has_no_repeats(traced)
    and (every edge in traced { not untraced.has(edge) })
    and every edge: Edge {
      is_on_outline(region, edge) == (traced.has(edge) or untraced.has(edge))
    }
}

// Only one edge leads to any other.
proof fn loops_never_merge(region: Set<Cell>) {
  claim every one: Edge, other: Edge, to: Edge {
    if leads_to(region, one, to) and leads_to(region, other, to) { one == other }
  }
}

proof fn no_more_than_all_cells(cells: Set<Cell>, width: Size, height: Size) {
  require every cell in cells { 0 <= cell.x < width and 0 <= cell.y < height }
  claim cells.size <= width * height

  pigeonhole_in_range(cells.keys(), cell => cell.y * width + cell.x, 0, width * height)
}
