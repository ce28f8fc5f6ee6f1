// Where the two grids of a join lie. A plain join is laid out as one at an offset of 0.

part of wallgrid

// The result's size, and where each grid's north-west cell is in it. `beside` is where the other
// grid's is when it's counted from the existing grid, as the positions on a seam are.
type Layout { width: Int, height: Int, self_at: Cell, other_at: Cell, beside: Cell }

// Puts `other` against one side of this grid, and moves both so that the result starts at (0, 0).
// It's inline to spare a small join the cost of the call.
inline fn Grid.layout(self, other: Grid<C, E, K>, side: Side, offset: Int) -> Layout {
  require -other.length(side) <= offset <= @length(side)

  beside = match side {
    :north => Cell(offset, -other.height)
    :east => Cell(@width, offset)
    :south => Cell(offset, @height)
    :west => Cell(-other.width, offset)
  }

  self_at = Cell(max(-beside.x, 0), max(-beside.y, 0))
  other_at = beside.shifted(self_at.x, self_at.y)
  Layout {
    width: max(self_at.x + @width, other_at.x + other.width),
    height: max(self_at.y + @height, other_at.y + other.height),
    self_at,
    other_at,
    beside,
  }
}

// The claims of both joins say where the grids lie in these terms. They don't call `layout`, so
// that one slip can't change both the code and what checks it.

// Whether the two sides have at least a corner in common.
pub spec fn Grid.touches(self, other: Grid<C, E, K>, side: Side, offset: Int) -> Bool {
  if side is :east | :west {
    offset <= @height and offset + other.height >= 0
  } else {
    offset <= @width and offset + other.width >= 0
  }
}

// Where this grid's north-west cell ends up, if the sides touch.
pub spec fn Grid.place_beside(self, other: Grid<C, E, K>, side: Side, offset: Int) -> Cell {
  along = if @touches(other, side, offset) and offset < 0 { -offset } else { 0 }
  match side {
    :north => Cell(along, other.height)
    :east => Cell(0, along)
    :south => Cell(along, 0)
    :west => Cell(other.width, along)
  }
}
