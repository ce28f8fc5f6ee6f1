// Calls that never panic, such as a crop (rule 12). Most others claim that for themselves.

part of proved

// Any whole numbers give a crop of exactly that size, or a failure that has the grid's size.
//
// `cropped` claims the same, but only of the arguments that its own types and `require` let in. If
// its sizes became Sizes, say, its claims would still hold while a negative one ended the caller's
// program. These are made from outside the call, so they would fail.
pub fn cropping_never_panics<C: Owned + Copy, E: EdgeValue, K: Owned + Copy>(
  grid: Grid<C, E, K>,
  at: Cell,
  width: Int,
  height: Int,
) -> Grid<C, E, K> fails OutOfBounds {
  claim never panics
  claim succeeds
    == (0 <= at.x <= at.x + width <= grid.width and 0 <= at.y <= at.y + height <= grid.height)
  claim if succeeds { result.width == width and result.height == height }
  claim if fails problem {
    problem == OutOfBounds { width: grid.width, height: grid.height }
  }

  grid.cropped(at, width, height)
}

// The most corners that a grid is proved to be made with. No memory could hold that many.
const max_corners = 1 << 56

// Only a size that no memory could hold is too large.
pub fn filling_never_panics<C: Owned + Copy, E: EdgeValue, K: Owned + Copy>(
  width: Size,
  height: Size,
  cell: C,
  edge: E,
  corner: K,
) -> Grid<C, E, K> {
  require (width + 1) * (height + 1) <= max_corners
  claim never panics

  Grid.filled(width, height, cell, edge, corner)
}

// No offset is too far. Only a result that no memory could hold is too large.
pub fn joining_at_any_offset_never_panics<C: Owned + Copy, E: EdgeValue + Equal, K: Owned + Copy + Equal, F>(
  grid: Grid<C, E, K>,
  other: Grid<C, E, K>,
  side: Side,
  offset: Int,
  filler: Filler<C, E, K>,
  edge_rule: fn(Disagreement<Edge, E>) -> E fails F,
  corner_rule: fn(Disagreement<Corner, K>) -> K fails F,
) -> Grid<C, E, K> {
  spec at = grid.place_beside(other, side, offset)
  spec other_at = other.place_beside(grid, side.opposite(), -offset)
  spec width = max(at.x + grid.width, other_at.x + other.width)
  spec height = max(at.y + grid.height, other_at.y + other.height)

  proved require if grid.touches(other, side, offset) { (width + 1) * (height + 1) <= max_corners }
  claim never panics

  grid.joined_at(other, side, offset, filler, edge_rule, corner_rule)
}

// A piece can be asked about any position, however far away.
pub fn reading_a_piece_never_panics<C: Owned + Copy, E: EdgeValue, K: Owned + Copy>(
  piece: Piece<C, E, K>,
  cell: Cell,
  edge: Edge,
  corner: Corner,
) -> (C?, E?, K?) {
  claim never panics

  (piece.cell(cell), piece.edge(edge), piece.corner(corner))
}
