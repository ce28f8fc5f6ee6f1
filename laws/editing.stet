// Editing a value in place changes nothing else (rule 2).

part of proved

// Editing a cell's value in place is the same as setting it.
pub fn edit_cell<C: Owned + Copy, E: EdgeValue, K: Owned + Copy>(
  edit grid: Grid<C, E, K>,
  cell: Cell,
  value: C,
) {
  claim never panics
  claim if grid.has_cell(cell) { identical(grid.cell(cell), some(value)) }
  claim every other: Cell {
    other == cell or identical(grid.cell(other), (old grid).cell(other))
  }

  claim every edge: Edge { identical(grid.edge(edge), (old grid).edge(edge)) }
  claim every corner: Corner { identical(grid.corner(corner), (old grid).corner(corner)) }

  if edit grid.cell(cell) is some(stored) { stored = value }
}

// So is editing a corner's.
pub fn edit_corner<C: Owned + Copy, E: EdgeValue, K: Owned + Copy>(
  edit grid: Grid<C, E, K>,
  corner: Corner,
  value: K,
) {
  claim never panics
  claim if grid.has_corner(corner) { identical(grid.corner(corner), some(value)) }
  claim every other: Corner {
    other == corner or identical(grid.corner(other), (old grid).corner(other))
  }

  claim every edge: Edge { identical(grid.edge(edge), (old grid).edge(edge)) }
  claim every cell: Cell { identical(grid.cell(cell), (old grid).cell(cell)) }

  if edit grid.corner(corner) is some(stored) { stored = value }
}
