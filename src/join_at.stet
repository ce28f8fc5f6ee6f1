// Joining two grids at an offset, whatever the lengths of their sides.

part of wallgrid

// What `joined_at` puts where neither grid has a value. `edge` is seen looking east or south.
pub data Filler<C: Owned, E: Owned, K: Owned> { cell: C, edge: E, corner: K }

// Returns the smallest grid that holds this one, and `other` against one `side` of it. `offset` is
// how far south of this grid's first row the other's lies, or on the north or south, how far east
// of its first column. The sides have to touch, if only at a corner, and the stretch that they
// share is the seam, as in `joined`. The result starts at (0, 0), so a negative offset moves this
// grid's cells too.
pub fn Grid.joined_at<C: Owned + Copy, E: EdgeValue + Equal, K: Owned + Copy + Equal, F>(
  self,
  other: Grid<C, E, K>,
  side: Side,
  offset: Int,
  filler: Filler<C, E, K>,
  edge_rule: fn(Disagreement<Edge, E>) -> E fails F,
  corner_rule: fn(Disagreement<Corner, K>) -> K fails F,
) -> Grid<C, E, K> fails OutOfBounds | F {
  if not (-other.length(side) <= offset <= @length(side)) { fail @out_of_bounds() }

  at = match side {
    :north => Cell(offset, -other.height)
    :east => Cell(@width, offset)
    :south => Cell(offset, @height)
    :west => Cell(-other.width, offset)
  }

  (from, to) = (max(offset, 0), min(offset + other.length(side), @length(side)))
  (edges, corners) = (@border(side), @border_corners(side))
  seam = @settle(other, at, edges[from..to], corners[from..to + 1], edge_rule, corner_rule)

  // The grids go over the filler, so they keep the edges and corners that they share with spare
  // cells.
  ours = Cell(max(-at.x, 0), max(-at.y, 0))
  var both = Grid.filled(
    ours.x + max(@width, at.x + other.width),
    ours.y + max(@height, at.y + other.height),
    filler.cell,
    filler.edge,
    filler.corner,
  )

  both.overwrite(other, at.shifted(ours.x, ours.y))
  both.overwrite(self, ours)
  both.stitch(seam, ours)
  both
}
