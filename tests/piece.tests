import wallgrid { Cell, Corner, Grid, OutOfBounds, Passage, Transform, outline }
import ./drawing { cut_out, draw, draw_piece, slide }
import ./samples { cells_by_bits, l_cells, numbered, walled_plan }

test "an L has its own cells, edges and corners, and nothing in its notch" {
  (room, at) = walled_plan().lifted(l_cells())
  expect room.width == 2 and room.height == 2 and at == Cell(1, 1)
  expect room.cell(Cell(0, 0)) == 11 and room.cell(Cell(0, 1)) == 21 and room.cell(Cell(1, 1)) == 22
  expect room.cells() == Set.of([Cell(0, 0), Cell(0, 1), Cell(1, 1)])
  expect outline(room.cells()).size == 8

  notch = Cell(1, 0)
  expect room.cell(notch) is none and not room.has_cell(notch)
  expect room.edge(notch.edge(:north)) is none and room.edge(notch.edge(:east)) is none
  expect room.corner(notch.corner(:north_east)) is none
  expect room.edge(notch.edge(:west)) == :entry_only
  expect room.has_edge(notch.edge(:west)) and not room.has_edge(notch.edge(:east))
  expect room.has_corner(notch.corner(:south_east))
    and not room.has_corner(notch.corner(:north_east))
}

test "pieces are equal if their own values are, whatever stood in the notch" {
  var plan = walled_plan()
  (room, _) = plan.lifted(l_cells())
  plan.set_cell(Cell(2, 1), 99)
  plan.set_edge(Cell(2, 1).edge(:north), :open)
  expect plan.lifted(l_cells()).0 == room

  plan.set_edge(Cell(2, 1).edge(:south), :open)
  expect plan.lifted(l_cells()).0 != room
}

test "pieces are equal if their shapes are, wherever they lay and however their cells were listed" {
  plan = Grid.filled(4, 4, "floor", Passage.wall, false)
  (room, _) = plan.lifted(l_cells())
  expect plan.lifted(Set.of([Cell(3, 1), Cell(2, 1), Cell(2, 0)])).0 == room
  expect plan.lifted(Set.of([Cell(3, 0), Cell(2, 1), Cell(2, 0)])).0 != room
}

test "a cell outside the grid is refused, however far away it is" {
  outside = each(Cell(4, 2), Cell(3, 3), Cell(-1, 0), Cell(Int.min_value(), Int.max_value()))
  expect walled_plan().lifted(Set.of([Cell(3, 2), outside])) fails OutOfBounds {
    width: 4,
    height: 3,
  }
}

test "no cells make a piece with nothing in it, which lay at (0, 0)" {
  (piece, at) = numbered(each(0, 3), each(0, 2)).lifted(Set())
  expect piece.width == 0 and piece.height == 0 and at == Cell(0, 0)
  expect piece.cells().is_empty() and draw_piece(piece).is_empty()
}

test "every piece of a 3 by 3 patch matches cutting it out of a drawing" {
  grid = numbered(4, 5)
  drawing = draw(grid)
  for bits in 1..1 << 9 {
    cells = cells_by_bits(bits, Cell(1, 2), 3, 3)
    (piece, at) = grid.lifted(cells)
    (xs, ys) = (cells.map(cell => cell.x), cells.map(cell => cell.y))
    expect xs.min() == at.x and xs.max() == at.x + piece.width - 1
    expect ys.min() == at.y and ys.max() == at.y + piece.height - 1
    expect Set.of(piece.cells().map(cell => Cell(at.x + cell.x, at.y + cell.y))) == cells
    expect slide(draw_piece(piece), at.x, at.y) == cut_out(drawing, cells)
  }
}

test "a value that says \"no data\" is still part of a piece" {
  field = Grid<Int?, Passage?, Int?>.filled(2, 2, none, none, none)
  (piece, _) = field.lifted(Set.of([Cell(0, 0), Cell(1, 1)]))
  expect piece.cells().size == 2
  expect piece.cell(Cell(0, 0)) is some(none) and piece.cell(Cell(1, 0)) is none
  expect piece.edge(Cell(0, 0).edge(:north)) is some(none)
  expect piece.edge(Cell(1, 0).edge(:north)) is none
  expect piece.corner(Corner(0, 0)) is some(none) and piece.corner(Corner(2, 0)) is none
}

test "an L turns clockwise with its door, and three more turns restore it" {
  (room, _) = walled_plan().lifted(l_cells())
  turned = room.transformed(:rotate_clockwise)
  expect turned.cell(Cell(0, 0)) == 21 and turned.cell(Cell(1, 0)) == 11
  expect turned.cell(Cell(0, 1)) == 22 and turned.cell(Cell(1, 1)) is none
  expect turned.edge(Cell(1, 0).edge(:south)) == :exit_only
  expect turned
      .transformed(:rotate_clockwise)
      .transformed(:rotate_clockwise)
      .transformed(:rotate_clockwise)
    == room
}

test "lifting and then turning is the same as turning and then lifting" {
  grid = numbered(4, 5)
  transform = each(Transform.all)
  turned = grid.transformed(transform)
  for bits in 0..1 << 9 {
    cells = cells_by_bits(bits, Cell(1, 2), 3, 3)
    moved = Set.of(cells.map(cell => grid.cell_after(transform, cell)))
    expect grid.lifted(cells).0.transformed(transform) == turned.lifted(moved).0
  }
}

test "a position in a piece can be followed through a transform" {
  (piece, _) = numbered(5, 4).lifted(Set.of([Cell(1, 1), Cell(3, 1), Cell(3, 2)]))
  expect piece.cell_after(:rotate_clockwise, Cell(2, 0)) == Cell(1, 2)
  expect piece.edge_after(:mirror_left_right, Cell(0, 0).edge(:west)) == Cell(2, 0).edge(:east)
  expect piece.corner_after(:rotate_half, Corner(0, 0)) == Corner(3, 2)
}
