// Joining two grids side by side.

part of wallgrid

// The sides that were to be joined have these lengths, in cells.
pub data LengthMismatch { existing: Size, incoming: Size }

LengthMismatch is Shown {
  fn text(self) -> Text {
    "can't join a side of {@existing} cells to one of {@incoming}"
  }
}

// Returns a grid that has `other` attached to one `side` of this one. The line that they share is
// the seam: a rule is called once for each edge or corner there on which they differ, and returns
// what stays. The result starts at (0, 0), so joining on the north or west moves this grid's cells.
pub fn Grid.joined<C: Owned + Copy, E: EdgeValue + Equal, K: Owned + Copy + Equal, F>(
  self,
  other: Grid<C, E, K>,
  side: Side,
  edge_rule: fn(Disagreement<Edge, E>) -> E fails F,
  corner_rule: fn(Disagreement<Corner, K>) -> K fails F,
) -> Grid<C, E, K> fails LengthMismatch | F {
  if @length(side) != other.length(side) {
    fail LengthMismatch { existing: @length(side), incoming: other.length(side) }
  }

  ours = other.attachment(side.opposite())
  at = @attachment(side).shifted(-ours.x, -ours.y)
  seam = @settle(other, at, @border(side), @border_corners(side), edge_rule, corner_rule)
  var both = if side is :east | :south {
    @followed_by(other, side)
  } else {
    other.followed_by(self, side.opposite())
  }

  both.stitch(seam, ours)
  both
}

// Puts `other` to the east or the south. The line that they share has this grid's values.
fn Grid.followed_by(self, other: Grid<C, E, K>, side: Side) -> Grid<C, E, K> {
  at = @attachment(side)
  Grid.filled_by(
    at.x + other.width,
    at.y + other.height,
    cell => {
      if @has_cell(cell) { return @cell_at(cell) }
      other.cell_at(cell.shifted(-at.x, -at.y))
    },
    edge => {
      if @has_edge(edge) { return @edge_at(edge) }
      other.edge_at(edge.shifted(-at.x, -at.y))
    },
    corner => {
      if @has_corner(corner) { return @corner_at(corner) }
      other.corner_at(corner.shifted(-at.x, -at.y))
    },
  )
}

// Where the north-west cell of a grid that's attached to this side ends up in the joined grid.
fn Grid.attachment(self, side: Side) -> Cell {
  match side {
    :east => Cell(@width, 0)
    :south => Cell(0, @height)
    :north | :west => Cell(0, 0)
  }
}
