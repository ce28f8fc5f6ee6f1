// Cutting a rectangle out of a grid.

part of wallgrid

// Returns a copy of the rectangle whose north-west cell is `at`, with the edges and corners on its
// rim. It fails if a size is negative, or the rectangle doesn't fit.
pub fn Grid.cropped(self, at: Cell, width: Int, height: Int) -> Grid<C, E, K> fails OutOfBounds {
  claim never panics
  claim succeeds == (0 <= at.x <= at.x + width <= @width and 0 <= at.y <= at.y + height <= @height)
  claim if fails problem { problem == OutOfBounds { width: @width, height: @height } }
  claim if succeeds { result.width == width and result.height == height }
  claim if succeeds {
    every cell: Cell { @matches_cell(result, at, cell) }
  }

  claim if succeeds {
    every edge: Edge { @matches_edge(result, at, edge) }
  }

  claim if succeeds {
    every corner: Corner { @matches_corner(result, at, corner) }
  }

  proof edge_value_laws<E>()
  if not @has_room(at, width, height) { fail @out_of_bounds() }
  Grid.filled_by(
    width,
    height,
    cell => @cell_at(cell.shifted(at.x, at.y)),
    edge => @edge_at(edge.shifted(at.x, at.y)),
    corner => @corner_at(corner.shifted(at.x, at.y)),
  )
}
