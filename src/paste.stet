// Pasting one grid over part of another.

part of wallgrid

// Copies `patch` into this grid, with its north-west cell at `at`. Everything inside the patch's
// rim is overwritten. The rim is the seam: a rule is called once for each edge or corner there on
// which the grids differ, and returns what stays. If the call fails, nothing has changed.
pub fn Grid.paste<C: Owned + Copy, E: EdgeValue + Equal, K: Owned + Copy + Equal, F>(
  edit self,
  patch: Grid<C, E, K>,
  at: Cell,
  edge_rule: fn(Disagreement<Edge, E>) -> E fails F,
  corner_rule: fn(Disagreement<Corner, K>) -> K fails F,
) fails OutOfBounds | F {
  if not @has_room(at, patch.width, patch.height) { fail @out_of_bounds() }

  // A rule may fail, so the whole seam is settled before anything is written.
  fitted = Grid.filled_by(
    patch.width,
    patch.height,
    cell => patch.cell_at(cell),
    edge => {
      inward = patch.inward_side(edge) else return patch.edge_at(edge)
      here = edge.shifted(at.x, at.y)
      settled_edge(here, inward, @edge_at(here), patch.edge_at(edge), edge_rule)
    },
    corner => {
      if not patch.is_on_rim(corner) { return patch.corner_at(corner) }
      here = corner.shifted(at.x, at.y)
      settled(here, @corner_at(here), patch.corner_at(corner), corner_rule)
    },
  )

  @overwrite(fitted, at)
}

// The way into this grid through one of its edges, or none if the edge isn't on its rim.
fn Grid.inward_side(self, edge: Edge) -> Side? {
  Corner { x, y } = edge.start()
  if edge.side is :east | :west {
    if x == 0 { :east } else if x == @width { :west } else { none }
  } else {
    if y == 0 { :south } else if y == @height { :north } else { none }
  }
}

fn Grid.is_on_rim(self, corner: Corner) -> Bool {
  corner.x == 0 or corner.x == @width or corner.y == 0 or corner.y == @height
}

fn Grid.overwrite(edit self, patch: Grid<C, E, K>, at: Cell) {
  @cell_values.overwrite(patch.cell_values, at.x, at.y)
  @eastward.overwrite(patch.eastward, at.x, at.y)
  @southward.overwrite(patch.southward, at.x, at.y)
  @corner_values.overwrite(patch.corner_values, at.x, at.y)
}
