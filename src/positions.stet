// Names for the cells, edges and corners of the plane. They don't belong to any one grid.

part of wallgrid

// x grows to the east and y to the south, so (0, 0) is a grid's north-west cell.
pub data Cell { x: Int, y: Int }

// A point where four cells meet. It has the x and y of the cell to its south-east.
pub data Corner { x: Int, y: Int }

// An edge as one of its two cells sees it, looking out through `side`. The other cell's name for
// the same edge is `opposite()`.
pub data Edge { cell: Cell, side: Side }

// dx and dy lead to the neighbor on that side.
pub table Side | dx: Int | dy: Int {
  north        | 0       | -1
  east         | 1       | 0
  south        | 0       | 1
  west         | -1      | 0
}

// One of a cell's four corners. dx and dy lead from the cell's x and y to the corner's.
pub table Diagonal | dx: Int | dy: Int {
  north_west       | 0       | 0
  north_east       | 1       | 0
  south_east       | 1       | 1
  south_west       | 0       | 1
}

pub fn Side.clockwise(self) -> Side {
  match self {
    :north => :east
    :east => :south
    :south => :west
    :west => :north
  }
}

pub fn Side.counterclockwise(self) -> Side {
  match self {
    :north => :west
    :west => :south
    :south => :east
    :east => :north
  }
}

pub fn Side.opposite(self) -> Side {
  match self {
    :north => :south
    :east => :west
    :south => :north
    :west => :east
  }
}

pub fn Cell.new(x: Int, y: Int) -> Cell { Cell { x, y } }

pub fn Corner.new(x: Int, y: Int) -> Corner { Corner { x, y } }

// The arithmetic below is inline, so that a program under `must not panic` can use it on any
// position that it knows to be in range.

pub inline fn Cell.neighbor(self, side: Side) -> Cell { Cell(@x + side.dx, @y + side.dy) }

pub fn Cell.edge(self, side: Side) -> Edge { Edge { cell: self, side } }

pub inline fn Cell.corner(self, diagonal: Diagonal) -> Corner {
  Corner(@x + diagonal.dx, @y + diagonal.dy)
}

// The same edge, as the cell on its other side sees it.
pub inline fn Edge.opposite(self) -> Edge { @cell.neighbor(@side).edge(@side.opposite()) }

// An edge runs clockwise around its cell, from `start` to `end`.
pub inline fn Edge.start(self) -> Corner {
  @cell.corner(match @side {
    :north => :north_west
    :east => :north_east
    :south => :south_east
    :west => :south_west
  })
}

pub inline fn Edge.end(self) -> Corner { @cell.edge(@side.clockwise()).start() }

fn Cell.shifted(self, dx: Int, dy: Int) -> Cell { Cell(@x + dx, @y + dy) }

fn Edge.shifted(self, dx: Int, dy: Int) -> Edge { @cell.shifted(dx, dy).edge(@side) }

fn Corner.shifted(self, dx: Int, dy: Int) -> Corner { Corner(@x + dx, @y + dy) }

// The rest of this file is terms that claims use.

// Whether no edge is listed twice under the same name.
pub spec fn has_no_repeats(edges: [Edge]) -> Bool {
  every i in 0..edges.size, j in 0..i { edges[i] != edges[j] }
}

// A point of the plane, counted in half cells so that the middle of an edge is a whole number too.
// The corner (x, y) is at (2x, 2y), and the middle of the cell (x, y) at (2x + 1, 2y + 1).
spec data Point { x: Int, y: Int }

spec fn Corner.point(self) -> Point { Point { x: 2 * @x, y: 2 * @y } }

// An edge has the same midpoint whichever side it's named from.
spec fn Edge.midpoint(self) -> Point {
  Point { x: 2 * @cell.x + 1 + @side.dx, y: 2 * @cell.y + 1 + @side.dy }
}

// These two are where `start` and `end` are, but can't overflow.

spec fn Edge.start_point(self) -> Point {
  middle = @midpoint()
  Point { x: middle.x + @side.dy, y: middle.y - @side.dx }
}

spec fn Edge.end_point(self) -> Point {
  middle = @midpoint()
  Point { x: middle.x - @side.dy, y: middle.y + @side.dx }
}

// The same point, counted from the north-west corner of `origin`.
spec fn Point.relative_to(self, origin: Cell) -> Point {
  Point { x: @x - 2 * origin.x, y: @y - 2 * origin.y }
}

// Whether `a`, which is counted from `origin`, is `b` or its opposite.
spec fn is_same_edge(a: Edge, origin: Cell, b: Edge) -> Bool {
  a.midpoint() == b.midpoint().relative_to(origin)
}

spec fn is_end_of(edge: Edge, corner: Corner) -> Bool {
  corner.point() == edge.start_point() or corner.point() == edge.end_point()
}
