// The grid itself, and reading and writing one value at a time.

part of wallgrid

// Holds a C on each cell, an E on each edge and a K on each corner, including those on its border.
//
// An edge is stored once, as it's seen looking east or south, under the x and y of the cell that it
// is the west or north side of. Only `filled_by` may build a Grid, since it enforces E's laws.
pub type Grid<C: Owned + Copy, E: EdgeValue, K: Owned + Copy> {
  pub readonly width: Size,
  pub readonly height: Size,
  cell_values: Plane<C>,
  eastward: Plane<E>,
  southward: Plane<E>,
  corner_values: Plane<K>,
}
  // As claims, these would make every importer prove the whole package again for its own types.
  where cell_values.width == width and cell_values.height == height,
    eastward.width == width + 1 and eastward.height == height,
    southward.width == width and southward.height == height + 1,
    corner_values.width == width + 1 and corner_values.height == height + 1

Grid is Equal

// The greatest width or height. A side has one more corner than it has cells, and that number has
// to be a Size too.
const max_length = Size.largest() - 1

// Something would reach beyond a grid of this size.
pub data OutOfBounds { width: Size, height: Size }

OutOfBounds is Shown {
  fn text(self) -> Text { "outside the grid, which is {@width} by {@height} cells" }
}

// Makes a grid with the same values everywhere. `edge` is what's seen looking east or south.
pub inline fn Grid.filled(width: Size, height: Size, cell: C, edge: E, corner: K) -> Grid<C, E, K> {
  claim result.width == width and result.height == height
  claim every at: Cell {
    if result.has_cell(at) { identical(result.cell(at), some(cell)) }
  }

  claim every at: Edge {
    if result.has_edge(at) and at.side is :east | :south { identical(result.edge(at), some(edge)) }
  }

  claim every at: Corner {
    if result.has_corner(at) { identical(result.corner(at), some(corner)) }
  }

  Grid.uniform(width, height, cell, edge, corner)
}

// A program under `must not panic` has to prove this `require`, and `filled` is inline so that it
// can do that from the sizes at each call. If `filled` had the `require` itself, a program under
// `must only panic explicitly` would have to prove it too.
fn Grid.uniform(width: Size, height: Size, cell: C, edge: E, corner: K) -> Grid<C, E, K> {
  require width <= max_length, height <= max_length, (width + 1) * (height + 1) <= Int.max_value()
  claim never panics
  claim result.width == width and result.height == height

  Grid.filled_by(width, height, _ => cell, _ => edge, _ => corner)
}

// Makes a grid by asking once for each value. Each edge is asked for looking east or south, so
// along the west and north borders its cell is outside the grid.
pub fn Grid.filled_by<C: Owned + Copy, E: EdgeValue, K: Owned + Copy, F>(
  width: Size,
  height: Size,
  cell_for: fn(Cell) -> C fails F,
  edge_for: fn(Edge) -> E fails F,
  corner_for: fn(Corner) -> K fails F,
) -> Grid<C, E, K> fails F {
  claim if succeeds { result.width == width and result.height == height }
  claim if F is nothing and succeeds {
    every cell: Cell {
      if result.has_cell(cell) { identical(result.cell(cell), some(cell_for(cell))) }
    }
  }

  claim if F is nothing and succeeds {
    every edge: Edge {
      if result.has_edge(edge) and edge.side is :east | :south {
        identical(result.edge(edge), some(edge_for(edge)))
      }
    }
  }

  claim if F is nothing and succeeds {
    every corner: Corner {
      if result.has_corner(corner) { identical(result.corner(corner), some(corner_for(corner))) }
    }
  }

  // This does nothing when it runs, but a release that reaches it has to prove E's laws. Every grid
  // has to be made by this function, or an edge type that breaks them could get past.
  edge_laws.enforce<E>([])
  Grid {
    width,
    height,
    cell_values: Plane.filled_by(width, height, (x, y) => cell_for(Cell(x, y))),
    eastward: Plane.filled_by(width + 1, height, (x, y) => edge_for(Cell(x - 1, y).edge(:east))),
    southward: Plane.filled_by(width, height + 1, (x, y) => edge_for(Cell(x, y - 1).edge(:south))),
    corner_values: Plane.filled_by(width + 1, height + 1, (x, y) => corner_for(Corner(x, y))),
  }
}

pub fn Grid.has_cell(self, cell: Cell) -> Bool { 0 <= cell.x < @width and 0 <= cell.y < @height }

// An edge on the border can also be reached from the cell just outside it.
pub fn Grid.has_edge(self, edge: Edge) -> Bool {
  Cell { x, y } = edge.cell
  match edge.side {
    :north => 0 <= x < @width and 0 <= y <= @height
    :east => -1 <= x < @width and 0 <= y < @height
    :south => 0 <= x < @width and -1 <= y < @height
    :west => 0 <= x <= @width and 0 <= y < @height
  }
}

pub fn Grid.has_corner(self, corner: Corner) -> Bool {
  0 <= corner.x <= @width and 0 <= corner.y <= @height
}

// How many cells long one side is.
fn Grid.length(self, side: Side) -> Size {
  if side is :east | :west { @height } else { @width }
}

// Whether a rectangle of this size fits in the grid, with its north-west cell at `at`.
fn Grid.has_room(self, at: Cell, width: Int, height: Int) -> Bool {
  width >= 0 and height >= 0 and 0 <= at.x <= @width - width and 0 <= at.y <= @height - height
}

// Returns the value itself, so `if edit grid.cell(cell) is some(value)` can change it in place.
pub fn Grid.cell(self, cell: Cell) -> edit C? {
  if @has_cell(cell) { @cell_at(cell) } else { none }
}

// Returns a copy of the value, as `edge.cell` sees it.
pub fn Grid.edge(self, edge: Edge) -> E? {
  claim never panics
  claim (result is not none) == @has_edge(edge)

  if @has_edge(edge) { @edge_at(edge) } else { none }
}

// Returns the value itself, as `cell` does.
pub fn Grid.corner(self, corner: Corner) -> edit K? {
  if @has_corner(corner) { @corner_at(corner) } else { none }
}

pub fn Grid.set_cell(edit self, cell: Cell, take value: C) fails OutOfBounds {
  claim never panics
  claim fails == not (old self).has_cell(cell)
  claim if succeeds { identical(@cell(cell), some(old value)) } else { identical(self, old self) }
  claim every other: Cell {
    other == cell or identical(@cell(other), (old self).cell(other))
  }

  claim identical(self, Grid { ..old self, cell_values: @cell_values })

  if not @has_cell(cell) { fail @out_of_bounds() }
  @cell_values.set(cell.x, cell.y, value)
}

// `value` is what `edge.cell` will see. Its neighbor will see the reverse.
pub fn Grid.set_edge(edit self, edge: Edge, take value: E) fails OutOfBounds {
  claim never panics
  claim fails == not (old self).has_edge(edge)
  claim if succeeds { identical(@edge(edge), some(old value)) } else { identical(self, old self) }
  claim every other: Edge {
    fails
      or other == edge
      or other == edge.opposite()
      or identical(@edge(other), (old self).edge(other))
  }

  claim identical(self, Grid { ..old self, eastward: @eastward, southward: @southward })

  proof edge_value_laws<E>()
  if not @has_edge(edge) { fail @out_of_bounds() }
  @put_edge(edge, value)
}

pub fn Grid.set_corner(edit self, corner: Corner, take value: K) fails OutOfBounds {
  claim never panics
  claim fails == not (old self).has_corner(corner)
  claim if succeeds {
    identical(@corner(corner), some(old value))
  } else {
    identical(self, old self)
  }

  claim every other: Corner {
    other == corner or identical(@corner(other), (old self).corner(other))
  }

  claim identical(self, Grid { ..old self, corner_values: @corner_values })

  if not @has_corner(corner) { fail @out_of_bounds() }
  @corner_values.set(corner.x, corner.y, value)
}

fn Grid.out_of_bounds(self) -> OutOfBounds { OutOfBounds { width: @width, height: @height } }

// These are for positions that are known to be in the grid.

fn Grid.cell_at(self, cell: Cell) -> edit C {
  require @has_cell(cell)

  @cell_values.at(cell.x, cell.y)
}

fn Grid.edge_at(self, edge: Edge) -> E {
  require @has_edge(edge)

  Cell { x, y } = edge.cell
  match edge.side {
    :north => @southward.at(x, y).reversed()
    :east => @eastward.at(x + 1, y)
    :south => @southward.at(x, y + 1)
    :west => @eastward.at(x, y).reversed()
  }
}

fn Grid.put_edge(edit self, edge: Edge, take value: E) {
  require @has_edge(edge)

  Cell { x, y } = edge.cell
  match edge.side {
    :north => @southward.set(x, y, value.reversed())
    :east => @eastward.set(x + 1, y, value)
    :south => @southward.set(x, y + 1, value)
    :west => @eastward.set(x, y, value.reversed())
  }
}

fn Grid.corner_at(self, corner: Corner) -> edit K {
  require @has_corner(corner)

  @corner_values.at(corner.x, corner.y)
}
