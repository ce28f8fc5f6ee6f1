// Writing one grid over part of another, which is a step of `paste`, `joined_at` and `put_down`.

part of wallgrid

// Copies all of `patch` into this grid, rim and all, with its north-west cell at `at`.
fn Grid.overwrite(edit self, patch: Grid<C, E, K>, at: Cell) {
  require @has_room(at, patch.width, patch.height)
  claim @width == old @width and @height == old @height
  claim every cell: Cell { @is_pasted_cell(old self, patch, at, cell) } by {
    prove @cell_values.is_overwritten_at(
      old @cell_values,
      patch.cell_values,
      at.x,
      at.y,
      cell.x,
      cell.y,
    )
  }

  claim every edge: Edge { @is_pasted_edge(old self, patch, at, edge) } by {
    spec x = edge.cell.x + max(edge.side.dx, 0)
    spec y = edge.cell.y + max(edge.side.dy, 0)
    prove @eastward.is_overwritten_at(old @eastward, patch.eastward, at.x, at.y, x, y)
    prove @southward.is_overwritten_at(old @southward, patch.southward, at.x, at.y, x, y)
  }

  claim every corner: Corner { @is_pasted_corner(old self, patch, at, corner) } by {
    prove @corner_values.is_overwritten_at(
      old @corner_values,
      patch.corner_values,
      at.x,
      at.y,
      corner.x,
      corner.y,
    )
  }

  @cell_values.overwrite(patch.cell_values, at.x, at.y)
  @eastward.overwrite(patch.eastward, at.x, at.y)
  @southward.overwrite(patch.southward, at.x, at.y)
  @corner_values.overwrite(patch.corner_values, at.x, at.y)
}

// These three say that a position has the patch's value if the patch covers it, and otherwise the
// value that it had before.

pub spec fn Grid.is_pasted_cell(
  self,
  before: Grid<C, E, K>,
  patch: Grid<C, E, K>,
  at: Cell,
  cell: Cell,
) -> Bool {
  if not @has_cell(cell) or not @has_room(at, patch.width, patch.height) { return true }
  local = Cell(cell.x - at.x, cell.y - at.y)
  identical(@cell(cell), if patch.has_cell(local) { patch.cell(local) } else { before.cell(cell) })
}

pub spec fn Grid.is_pasted_edge(
  self,
  before: Grid<C, E, K>,
  patch: Grid<C, E, K>,
  at: Cell,
  edge: Edge,
) -> Bool {
  if not @has_edge(edge) or not @has_room(at, patch.width, patch.height) { return true }
  local = Cell(edge.cell.x - at.x, edge.cell.y - at.y).edge(edge.side)
  identical(@edge(edge), if patch.has_edge(local) { patch.edge(local) } else { before.edge(edge) })
}

pub spec fn Grid.is_pasted_corner(
  self,
  before: Grid<C, E, K>,
  patch: Grid<C, E, K>,
  at: Cell,
  corner: Corner,
) -> Bool {
  if not @has_corner(corner) or not @has_room(at, patch.width, patch.height) { return true }
  local = Corner(corner.x - at.x, corner.y - at.y)
  identical(
    @corner(corner),
    if patch.has_corner(local) { patch.corner(local) } else { before.corner(corner) },
  )
}
