// Pasting one grid over part of another.

part of wallgrid

// Copies `patch` into this grid, with its north-west cell at `at`. Everything inside the patch's
// rim is overwritten. The rim is the seam: a rule is called once for each edge or corner there on
// which the grids differ, and returns what stays. If the call fails, nothing has changed.
pub fn Grid.paste<C: Owned + Copy, E: EdgeValue + Equal, K: Owned + Copy + Equal, F>(
  edit self,
  patch: Grid<C, E, K>,
  at: Cell,
  edge_rule: fn(Disagreement<Edge, E>) -> E fails F,
  corner_rule: fn(Disagreement<Corner, K>) -> K fails F,
) fails OutOfBounds | F {
  if not @has_room(at, patch.width, patch.height) { fail @out_of_bounds() }

  // A rule may fail, so the whole seam is settled before anything is written.
  seam = @settle(patch, at, patch.rim_edges(at), patch.rim_corners(at), edge_rule, corner_rule)
  @overwrite(patch, at)
  @stitch(seam, Cell(0, 0))
}

// The edges around this grid when it's placed at `at`, each once and looking in.
fn Grid.rim_edges(self, at: Cell) -> List<Edge> {
  var edges = @border(:north) + @border(:west)

  // With no height or no width, two sides are the same line.
  if @height > 0 { edges += @border(:south) }
  if @width > 0 { edges += @border(:east) }
  edges.map(edge => edge.opposite().shifted(at.x, at.y))
}

// The corners around this grid when it's placed at `at`, each once.
fn Grid.rim_corners(self, at: Cell) -> List<Corner> {
  var corners = Set<Corner>()
  for side in Side.all { corners.extend(@border_corners(side)) }
  corners.map(corner => corner.shifted(at.x, at.y))
}

fn Grid.overwrite(edit self, patch: Grid<C, E, K>, at: Cell) {
  @cell_values.overwrite(patch.cell_values, at.x, at.y)
  @eastward.overwrite(patch.eastward, at.x, at.y)
  @southward.overwrite(patch.southward, at.x, at.y)
  @corner_values.overwrite(patch.corner_values, at.x, at.y)
}
