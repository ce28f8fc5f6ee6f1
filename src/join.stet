// Joining two grids side by side.

part of wallgrid

// The sides that were to be joined have these lengths, in cells.
pub data LengthMismatch { existing: Size, incoming: Size }

LengthMismatch is Shown {
  fn text(self) -> Text {
    "can't join a side of {@existing} cells to one of {@incoming}"
  }
}

// Returns a grid that has `other` attached to one `side` of this one. The line that they share is
// the seam: a rule is called once for each edge or corner there on which they differ, and returns
// what stays. The result starts at (0, 0), so joining on the north or west moves this grid's cells.
pub fn Grid.joined<C: Owned + Copy, E: EdgeValue + Equal, K: Owned + Copy + Equal, F>(
  self,
  other: Grid<C, E, K>,
  side: Side,
  edge_rule: fn(Disagreement<Edge, E>) -> E fails F,
  corner_rule: fn(Disagreement<Corner, K>) -> K fails F,
) -> Grid<C, E, K> fails LengthMismatch | F {
  if @length(side) != other.length(side) {
    fail LengthMismatch { existing: @length(side), incoming: other.length(side) }
  }

  ours = other.attachment(side.opposite())
  theirs = @attachment(side)
  Grid.filled_by(
    if side is :east | :west { @width + other.width } else { @width },
    if side is :east | :west { @height } else { @height + other.height },
    cell => {
      here = cell.shifted(-ours.x, -ours.y)
      if @has_cell(here) {
        @cell_at(here)
      } else {
        other.cell_at(cell.shifted(-theirs.x, -theirs.y))
      }
    },
    edge => {
      here = edge.shifted(-ours.x, -ours.y)
      there = edge.shifted(-theirs.x, -theirs.y)
      if not other.has_edge(there) { return @edge_at(here) }
      if not @has_edge(here) { return other.edge_at(there) }
      settled_edge(here, side, @edge_at(here), other.edge_at(there), edge_rule)
    },
    corner => {
      here = corner.shifted(-ours.x, -ours.y)
      there = corner.shifted(-theirs.x, -theirs.y)
      if not other.has_corner(there) { return @corner_at(here) }
      if not @has_corner(here) { return other.corner_at(there) }
      settled(here, @corner_at(here), other.corner_at(there), corner_rule)
    },
  )
}

fn Grid.length(self, side: Side) -> Size {
  if side is :east | :west { @height } else { @width }
}

// Where the north-west cell of a grid that's attached to this side ends up in the joined grid.
fn Grid.attachment(self, side: Side) -> Cell {
  match side {
    :east => Cell(@width, 0)
    :south => Cell(0, @height)
    :north | :west => Cell(0, 0)
  }
}
