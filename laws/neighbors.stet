// Neighboring cells agree on the edge and the corners that they share (rule 1).

part of proved

// Each cell of a grid has all of its edges and corners, and no edge dangles.
pub proof fn parts_belong_together<C: Owned + Copy, E: EdgeValue, K: Owned + Copy>(
  grid: Grid<C, E, K>,
  cell: Cell,
  edge: Edge,
  corner: Corner,
) {
  claim (grid.cell(cell) is not none) == (0 <= cell.x < grid.width and 0 <= cell.y < grid.height)
  claim (grid.corner(corner) is not none)
    == (0 <= corner.x <= grid.width and 0 <= corner.y <= grid.height)
  claim if grid.has_cell(edge.cell) { grid.edge(edge) is not none }
  claim if grid.has_corner(Corner(edge.cell.x, edge.cell.y)) or grid.has_edge(edge) {
    (grid.edge(edge) is not none) == (grid.has_corner(edge.start()) and grid.has_corner(edge.end()))
  }
}

pub proof fn neighbors_see_the_same_edge<C: Owned + Copy, E: EdgeValue, K: Owned + Copy>(
  grid: Grid<C, E, K>,
  edge: Edge,
) {
  claim if grid.edge(edge) is some(value) {
    identical(
      grid.edge(edge.cell.neighbor(edge.side).edge(edge.side.opposite())),
      some(value.reversed()),
    )
  }

  edge_value_laws<E>()
}

// The trait's laws would also let a value with a direction look the same from both sides. Here,
// what flows out of one cell flows into the other, and a mirror doesn't change which way.
pub proof fn no_flow_is_lost_at_an_edge(flow: Flow) {
  claim if flow.outward.is_finite() { flow.outward + flow.reversed().outward == 0.0 }
  claim identical(flow.mirrored(), flow)
}

// Whoever may leave on one side may enter on the other, and a mirror doesn't turn a door around.
pub proof fn both_sides_agree_on_who_may_pass(passage: Passage) {
  claim passage.reversed().can_enter == passage.can_leave
  claim passage.reversed().can_leave == passage.can_enter
  claim passage.mirrored() == passage
}

// Both cells name the same two corners at the ends of their edge, so the four around one agree.
pub proof fn neighbors_see_the_same_corners(x: Size, y: Size) {
  spec cell = Cell(x, y)

  claim cell.corner(:north_east) == cell.neighbor(:east).corner(:north_west)
  claim cell.corner(:south_east) == cell.neighbor(:east).corner(:south_west)
  claim cell.corner(:south_west) == cell.neighbor(:south).corner(:north_west)
  claim cell.corner(:south_east) == cell.neighbor(:south).corner(:north_east)
}
