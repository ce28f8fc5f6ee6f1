// A transform keeps cells, edges and corners aligned (rule 3), and can be undone (rule 4).

part of proved

// An edge stays between the same two cells and the same two corners, so a one-way door leads into
// the same room. A rotation keeps its ends in order, and a mirroring swaps them.
pub proof fn transforms_keep_alignment<C: Owned + Copy, E: EdgeValue, K: Owned + Copy>(
  grid: Grid<C, E, K>,
  transform: Transform,
  edge: Edge,
) {
  require grid.has_edge(edge)

  spec after = grid.edge_after(transform, edge)
  spec start = grid.corner_after(transform, edge.start())
  spec end = grid.corner_after(transform, edge.end())

  claim after.cell == grid.cell_after(transform, edge.cell)
  claim after.opposite().cell == grid.cell_after(transform, edge.opposite().cell)
  claim (after.start(), after.end())
    == if transform.is_mirroring() { (end, start) } else { (start, end) }
}

// Each transform is the one that its name says.
pub proof fn cells_go_where_expected<C: Owned + Copy, E: EdgeValue, K: Owned + Copy>(
  grid: Grid<C, E, K>,
  transform: Transform,
  cell: Cell,
) {
  require grid.has_cell(cell)

  spec after = grid.cell_after(transform, cell)
  spec from_east = grid.width - 1 - cell.x
  spec from_south = grid.height - 1 - cell.y

  claim match transform {
    :rotate_clockwise => after.x == from_south and after.y == cell.x
    :rotate_half => after.x == from_east and after.y == from_south
    :rotate_counterclockwise => after.x == cell.y and after.y == from_east
    :mirror_left_right => after.x == from_east and after.y == cell.y
    :mirror_top_bottom => after.x == cell.x and after.y == from_south
    :mirror_diagonal => after.x == cell.y and after.y == cell.x
    :mirror_antidiagonal => after.x == from_south and after.y == from_east
  }
}

pub fn there_and_back<C: Owned + Copy, E: EdgeValue, K: Owned + Copy>(
  grid: Grid<C, E, K>,
  transform: Transform,
) -> Grid<C, E, K> {
  claim identical(result, grid)

  back = transform.inverse()
  once = grid.transformed(transform)
  twice = once.transformed(back)

  proof edge_value_laws<E>()
  prove every cell: Cell { grid.same_cell(twice, cell) } by {
    prove if grid.has_cell(cell) {
      once.cell_after(back, grid.cell_after(transform, cell)) == cell
    }
  }

  proof same_values_same_grid(grid, twice)

  twice
}

// With `there_and_back`, this says that two identical mirrorings restore everything.
pub proof fn a_mirroring_is_its_own_inverse(transform: Transform) {
  claim if transform is :mirror_left_right | :mirror_top_bottom | :mirror_diagonal
      | :mirror_antidiagonal {
    transform.is_mirroring() and transform.inverse() == transform
  }
}

pub fn turn_four_times<C: Owned + Copy, E: EdgeValue, K: Owned + Copy>(
  grid: Grid<C, E, K>,
  turn: Transform,
) -> Grid<C, E, K> {
  require turn is :rotate_clockwise | :rotate_counterclockwise
  claim identical(result, grid)

  one = grid.transformed(turn)
  two = one.transformed(turn)
  three = two.transformed(turn)
  four = three.transformed(turn)

  prove every cell: Cell { grid.same_cell(four, cell) } by {
    prove if grid.has_cell(cell) {
      three.cell_after(
        turn,
        two.cell_after(turn, one.cell_after(turn, grid.cell_after(turn, cell))),
      ) == cell
    }
  }

  prove every edge: Edge { grid.same_edge(four, edge) } by {
    prove if grid.has_edge(edge) {
      three.edge_after(
        turn,
        two.edge_after(turn, one.edge_after(turn, grid.edge_after(turn, edge))),
      ) == edge
    }
  }

  prove every corner: Corner { grid.same_corner(four, corner) } by {
    prove if grid.has_corner(corner) {
      three.corner_after(
        turn,
        two.corner_after(turn, one.corner_after(turn, grid.corner_after(turn, corner))),
      ) == corner
    }
  }

  proof same_values_same_grid(grid, four)

  four
}
