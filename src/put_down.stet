// Putting a piece down on a grid.

part of wallgrid

// Copies `piece` into this grid, with its rectangle's north-west cell at `at`. Its cells are
// overwritten, and so are the edges and corners that only its cells touch. Its other edges and
// corners are the seam: a rule is called once for each of them on which the two differ, and returns
// what stays. It sees an edge looking into the piece. If the call fails, nothing has changed.
pub fn Grid.put_down<C: Owned + Copy, E: EdgeValue + Equal, K: Owned + Copy + Equal, F>(
  edit self,
  piece: Piece<C, E, K>,
  at: Cell,
  edge_rule: fn(Disagreement<Edge, E>) -> E fails F,
  corner_rule: fn(Disagreement<Corner, K>) -> K fails F,
) fails OutOfBounds | F {
  // An empty piece has no cell that could fall outside, so it goes anywhere.
  if piece.width == 0 { return }
  if not @has_room(at, piece.width, piece.height) { fail @out_of_bounds() }

  // From here on it's a paste, whose seam follows the piece's outline.
  patch = @patch_for(piece, at)
  rim = outline(piece.cells())
  seam = @settle(patch, at, seam_edges(rim, at), seam_corners(rim, at), edge_rule, corner_rule)
  @overwrite(patch, at)
  @stitch(seam, Cell(0, 0))
}

// The piece's whole rectangle, with this grid's values wherever the piece has none.
fn Grid.patch_for(self, piece: Piece<C, E, K>, at: Cell) -> Grid<C, E, K> {
  Grid.filled_by(
    piece.width,
    piece.height,
    cell => piece.cell(cell) else @cell_at(cell.shifted(at.x, at.y)),
    edge => piece.edge(edge) else @edge_at(edge.shifted(at.x, at.y)),
    corner => piece.corner(corner) else @corner_at(corner.shifted(at.x, at.y)),
  )
}

// These two list the seam of a piece that has this outline and is placed at `at`. For a full
// rectangle they keep the order of `rim_edges` and `rim_corners`, so that a rule can't tell it from
// a paste.

fn seam_edges(rim: [Edge], at: Cell) -> List<Edge> {
  var edges = List<Edge>()
  for side in [Side.north, Side.west, Side.south, Side.east] {
    edges += rim.filter(edge => edge.side == side)
  }

  edges.map(edge => edge.opposite().shifted(at.x, at.y))
}

fn seam_corners(rim: [Edge], at: Cell) -> List<Corner> {
  var corners = Set<Corner>()
  for side in Side.all {
    for edge in rim.filter(each => each.side == side) {
      (start, end) = (edge.start(), edge.end())
      corners.extend(if side is :north | :east { [start, end] } else { [end, start] })
    }
  }

  corners.map(corner => corner.shifted(at.x, at.y))
}
