// Listing a grid's positions.

part of wallgrid

// Every cell, row by row.
pub fn Grid.cells(self) -> List<Cell> {
  claim never panics
  claim every cell: Cell { result.has(cell) == @has_cell(cell) }
  claim every i, cell in result { i == cell.y * @width + cell.x }

  cells = row_by_row(@width, @height, (x, y) => Cell(x, y))
  prove every cell: Cell {
    if @has_cell(cell) { cells[cell.y * @width + cell.x] == cell }
  }

  cells
}

// Every edge once, looking east and then looking south, as `filled_by` names them. Along the west
// and north borders, an edge's cell is outside the grid.
pub fn Grid.edges(self) -> List<Edge> {
  claim never panics
  claim every edge: Edge {
    result.has(edge) == (@has_edge(edge) and edge.side is :east | :south)
  }

  claim has_no_repeats(result)

  eastward = row_by_row(@width + 1, @height, (x, y) => Cell(x - 1, y).edge(:east))
  southward = row_by_row(@width, @height + 1, (x, y) => Cell(x, y - 1).edge(:south))
  prove every i, edge in eastward { i == edge.cell.y * (@width + 1) + edge.cell.x + 1 }
  prove every i, edge in southward { i == (edge.cell.y + 1) * @width + edge.cell.x }
  prove every edge: Edge {
    if @has_edge(edge) and edge.side == :east {
      eastward[edge.cell.y * (@width + 1) + edge.cell.x + 1] == edge
    }
  }

  prove every edge: Edge {
    if @has_edge(edge) and edge.side == :south {
      southward[(edge.cell.y + 1) * @width + edge.cell.x] == edge
    }
  }

  eastward + southward
}

// Every corner, row by row.
pub fn Grid.corners(self) -> List<Corner> {
  claim never panics
  claim every corner: Corner { result.has(corner) == @has_corner(corner) }
  claim every i, corner in result { i == corner.y * (@width + 1) + corner.x }

  corners = row_by_row(@width + 1, @height + 1, (x, y) => Corner(x, y))
  prove every corner: Corner {
    if @has_corner(corner) { corners[corner.y * (@width + 1) + corner.x] == corner }
  }

  corners
}

// The cells whose values pass a test, ready to pass to `outline`.
pub fn Grid.region<C: Owned + Copy, E: EdgeValue, K: Owned + Copy, F>(
  self,
  matches: fn(C) -> Bool fails F,
) -> Set<Cell> fails F {
  claim never panics
  claim if succeeds {
    every cell: Cell {
      result.has(cell) == (@cell(cell) is some(value) and matches(value))
    }
  }

  var region = Set<Cell>()
  for y in 0..@height {
    for x in 0..@width {
      invariant every cell: Cell {
        region.has(cell)
          == ((cell.y < y or (cell.y == y and cell.x < x))
            and @cell(cell) is some(value)
            and matches(value))
      }

      if matches(@cell_values.at(x, y)) { region.add(Cell(x, y)) }
    }
  }

  region
}

// The edges along one side of the grid, looking out, from west to east or from north to south.
pub fn Grid.border(self, side: Side) -> List<Edge> {
  claim never panics
  claim every edge: Edge { result.has(edge) == @has_border_edge(side, edge) }
  claim every i, edge in result {
    i == if side is :east | :west { edge.cell.y } else { edge.cell.x }
  }

  x = if side == :east { @width - 1 } else { 0 }
  y = if side == :south { @height - 1 } else { 0 }
  edges = List.filled_by(
    @length(side),
    i => (if side is :east | :west { Cell(x, i) } else { Cell(i, y) }).edge(side),
  )

  prove every edge: Edge {
    if @has_border_edge(side, edge) {
      edges[if side is :east | :west { edge.cell.y } else { edge.cell.x }] == edge
    }
  }

  edges
}

fn Grid.border_corners(self, side: Side) -> List<Corner> {
  claim every corner: Corner { result.has(corner) == @has_border_corner(side, corner) }
  claim every i, corner in result {
    i == if side is :east | :west { corner.y } else { corner.x }
  }

  x = if side == :east { @width } else { 0 }
  y = if side == :south { @height } else { 0 }
  corners = List.filled_by(@length(side) + 1, i => if side is :east | :west {
    Corner(x, i)
  } else {
    Corner(i, y)
  })

  prove every corner: Corner {
    if @has_border_corner(side, corner) {
      corners[if side is :east | :west { corner.y } else { corner.x }] == corner
    }
  }

  corners
}

// Whether the edge is on this side of the grid, looking out.
pub spec fn Grid.has_border_edge(self, side: Side, edge: Edge) -> Bool {
  edge.side == side and @has_edge(edge) and @has_edge_on(side, Cell(0, 0), edge)
}

pub spec fn Grid.has_border_corner(self, side: Side, corner: Corner) -> Bool {
  @has_corner(corner) and @has_corner_on(side, Cell(0, 0), corner)
}

fn row_by_row<T>(width: Size, height: Size, position: fn(Int, Int) -> T) -> List<T> {
  List.filled_by(width * height, i => position(i % width, i / width))
}
