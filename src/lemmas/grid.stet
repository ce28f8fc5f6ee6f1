// Lemmas about edge values, and about when two grids have the same values.

part of wallgrid

// Makes EdgeValue's laws known for all values at once.
internal proof fn edge_value_laws<E: EdgeValue>() {
  claim every value: E { identical(value.reversed().reversed(), value) } by {
    prove value.keeps_laws()
  }

  claim every value: E { identical(value.mirrored().mirrored(), value) } by {
    prove value.keeps_laws()
  }

  claim every value: E {
    identical(value.mirrored().reversed(), value.reversed().mirrored())
  } by {
    prove value.keeps_laws()
  }
}

// These three say that the other grid has this one's value, if this one has the position.

internal spec fn Grid.same_cell(self, other: Grid<C, E, K>, cell: Cell) -> Bool {
  not @has_cell(cell) or identical(@cell(cell), other.cell(cell))
}

internal spec fn Grid.same_edge(self, other: Grid<C, E, K>, edge: Edge) -> Bool {
  not @has_edge(edge) or identical(@edge(edge), other.edge(edge))
}

internal spec fn Grid.same_corner(self, other: Grid<C, E, K>, corner: Corner) -> Bool {
  not @has_corner(corner) or identical(@corner(corner), other.corner(corner))
}

// A grid is nothing but its size and what can be read from it.
internal proof fn same_values_same_grid<C: Owned + Copy, E: EdgeValue, K: Owned + Copy>(
  a: Grid<C, E, K>,
  b: Grid<C, E, K>,
) {
  require a.width == b.width, a.height == b.height
  require every cell: Cell { a.same_cell(b, cell) }
  require every edge: Edge { a.same_edge(b, edge) }
  require every corner: Corner { a.same_corner(b, corner) }
  claim identical(a, b)

  prove every x in 0..=a.width, y in 0..=a.height {
    a.cell_values.agrees_at(b.cell_values, x, y)
      and a.corner_values.agrees_at(b.corner_values, x, y)
      and a.eastward.agrees_at(b.eastward, x, y)
      and a.southward.agrees_at(b.southward, x, y)
  } by {
    prove a.same_cell(b, Cell(x, y)) and a.same_corner(b, Corner(x, y))
    prove a.same_edge(b, Cell(x - 1, y).edge(:east)) and a.same_edge(b, Cell(x, y - 1).edge(:south))
  }

  same_values_same_plane(a.cell_values, b.cell_values)
  same_values_same_plane(a.eastward, b.eastward)
  same_values_same_plane(a.southward, b.southward)
  same_values_same_plane(a.corner_values, b.corner_values)
}

// An edge that's found in its place from one side is found there from the other.
internal proof fn matches_from_both_sides<C: Owned + Copy, E: EdgeValue, K: Owned + Copy>(
  grid: Grid<C, E, K>,
  inner: Grid<C, E, K>,
  at: Cell,
  edge: Edge,
) {
  require inner.has_edge(edge), 0 <= at.x <= grid.width, 0 <= at.y <= grid.height
  claim if grid.matches_edge(inner, at, edge.opposite()) { grid.matches_edge(inner, at, edge) }

  edge_value_laws<E>()
}
