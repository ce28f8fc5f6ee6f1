// Rotating and mirroring a grid.

part of wallgrid

// Each one swaps x and y if it `transposes`, and then flips the result. `mirror_diagonal` keeps the
// north-west corner where it is, and `mirror_antidiagonal` keeps the north-east one.
pub table Transform       | transposes: Bool | flips_x: Bool | flips_y: Bool {
  rotate_clockwise        | true             | true          | false
  rotate_half             | false            | true          | true
  rotate_counterclockwise | true             | false         | true
  mirror_left_right       | false            | true          | false
  mirror_top_bottom       | false            | false         | true
  mirror_diagonal         | true             | false         | false
  mirror_antidiagonal     | true             | true          | true
}

pub fn Transform.is_mirroring(self) -> Bool {
  self is not :rotate_clockwise | :rotate_half | :rotate_counterclockwise
}

// The transform that undoes this one.
pub fn Transform.inverse(self) -> Transform {
  match self {
    :rotate_clockwise => :rotate_counterclockwise
    :rotate_counterclockwise => :rotate_clockwise
    else => self
  }
}

// Where this side faces afterward. A cell's value that has a direction can be turned with this.
pub fn Side.transformed(self, transform: Transform) -> Side {
  var side = self
  if transform.transposes {
    side = if side is :east | :west { side.clockwise() } else { side.counterclockwise() }
  }

  is_flipped = if side is :east | :west { transform.flips_x } else { transform.flips_y }
  if is_flipped { side.opposite() } else { side }
}

// Returns a rotated or mirrored copy. Values on cells and corners move, but don't change.
pub fn Grid.transformed(self, transform: Transform) -> Grid<C, E, K> {
  claim never panics
  claim result.width == if transform.transposes { @height } else { @width }
  claim result.height == if transform.transposes { @width } else { @height }
  claim every cell: Cell {
    if @has_cell(cell) {
      identical(result.cell(@cell_after(transform, cell)), @cell(cell))
    }
  }

  claim every edge: Edge {
    if @edge(edge) is some(value) {
      identical(
        result.edge(@edge_after(transform, edge)),
        some(if transform.is_mirroring() { value.mirrored() } else { value }),
      )
    }
  }

  claim every corner: Corner {
    if @has_corner(corner) {
      identical(result.corner(@corner_after(transform, corner)), @corner(corner))
    }
  }

  proof edge_value_laws<E>()
  (width, height) = if transform.transposes { (@height, @width) } else { (@width, @height) }
  back = Motion { transform: transform.inverse(), width, height }
  moved = Grid.filled_by(
    width,
    height,
    cell => @cell_at(back.cell(cell)),
    edge => transform.edge_value(@edge_at(back.edge(edge))),
    corner => @corner_at(back.corner(corner)),
  )

  // Only edges that face east or south were asked for, and the others follow from their opposites.
  prove every edge: Edge {
    if moved.has_edge(edge) {
      identical(moved.edge(edge), some(transform.edge_value(@edge_at(back.edge(edge)))))
    }
  } by {
    prove if moved.has_edge(edge) { back.edge(edge.opposite()) == back.edge(edge).opposite() }
    prove if moved.has_edge(edge) { @has_edge(back.edge(edge)) }
    prove if moved.has_edge(edge) {
      identical(@edge_at(back.edge(edge.opposite())), @edge_at(back.edge(edge)).reversed())
    }

    prove if moved.has_edge(edge) {
      identical(moved.edge(edge.opposite()), some(moved.edge_at(edge).reversed()))
    }
  }

  prove every edge: Edge {
    if @has_edge(edge) {
      moved.has_edge(@edge_after(transform, edge))
        and back.edge(@edge_after(transform, edge)) == edge
    }
  }

  moved
}

// These three say where a position in this grid ends up in `transformed(transform)`.

pub fn Grid.cell_after(self, transform: Transform, cell: Cell) -> Cell {
  @motion(transform).cell(cell)
}

pub fn Grid.edge_after(self, transform: Transform, edge: Edge) -> Edge {
  @motion(transform).edge(edge)
}

pub fn Grid.corner_after(self, transform: Transform, corner: Corner) -> Corner {
  @motion(transform).corner(corner)
}

// A transform of a grid that starts out with this size.
type Motion { transform: Transform, width: Size, height: Size }

fn Grid.motion(self, transform: Transform) -> Motion {
  Motion { transform, width: @width, height: @height }
}

fn Motion.cell(self, cell: Cell) -> Cell {
  (x, y) = @transform.point(cell.x, cell.y, @width - 1, @height - 1)
  Cell(x, y)
}

fn Motion.edge(self, edge: Edge) -> Edge {
  @cell(edge.cell).edge(edge.side.transformed(@transform))
}

fn Motion.corner(self, corner: Corner) -> Corner {
  (x, y) = @transform.point(corner.x, corner.y, @width, @height)
  Corner(x, y)
}

// Moves a point of the rectangle that runs from (0, 0) to (last_x, last_y).
fn Transform.point(self, x: Int, y: Int, last_x: Int, last_y: Int) -> (Int, Int) {
  if @transposes {
    (if @flips_x { last_y - y } else { y }, if @flips_y { last_x - x } else { x })
  } else {
    (if @flips_x { last_x - x } else { x }, if @flips_y { last_y - y } else { y })
  }
}

fn Transform.edge_value<E: EdgeValue>(self, take value: E) -> E {
  if @is_mirroring() { value.mirrored() } else { value }
}
