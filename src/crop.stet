// Cutting a rectangle out of a grid.

part of wallgrid

// Returns a copy of the rectangle whose north-west cell is `at`, with the edges and corners on its
// rim.
pub fn Grid.cropped(self, at: Cell, width: Size, height: Size) -> Grid<C, E, K> fails OutOfBounds {
  claim succeeds
    == (0 <= at.x and at.x + width <= @width and 0 <= at.y and at.y + height <= @height)
  claim if succeeds { result.width == width and result.height == height }
  claim if succeeds { @shows(result, at) }

  proof edge_value_laws<E>()
  if not @has_room(at, width, height) { fail @out_of_bounds() }
  Grid.filled_by(
    width,
    height,
    cell => @cell_at(cell.shifted(at.x, at.y)),
    edge => @edge_at(edge.shifted(at.x, at.y)),
    corner => @corner_at(corner.shifted(at.x, at.y)),
  )
}

fn Grid.has_room(self, at: Cell, width: Size, height: Size) -> Bool {
  0 <= at.x <= @width - width and 0 <= at.y <= @height - height
}

// Whether all of `piece` is found in this grid, with its north-west cell at `at`.
pub spec fn Grid.shows(self, piece: Grid<C, E, K>, at: Cell) -> Bool {
  (every cell: Cell {
    if piece.has_cell(cell) {
      identical(piece.cell(cell), @cell(Cell(at.x + cell.x, at.y + cell.y)))
    }
  })
    and (every edge: Edge {
      if piece.has_edge(edge) {
        identical(
          piece.edge(edge),
          @edge(Cell(at.x + edge.cell.x, at.y + edge.cell.y).edge(edge.side)),
        )
      }
    })
    and (every corner: Corner {
      if piece.has_corner(corner) {
        identical(piece.corner(corner), @corner(Corner(at.x + corner.x, at.y + corner.y)))
      }
    })
}
