// Laws that span several calls. This file is only here for its proofs, and users can't import it.
import ./wallgrid {
  Cell, Corner, Disagreement, Edge, EdgeValue, Filler, Flow, Grid, OutOfBounds, Passage, Piece,
  Side, Transform, a_full_rectangle_is_its_crop, edge_value_laws, keep_existing, outline,
  outline_loops, refuse_corner, refuse_edge, same_values_same_grid, there_is_one_way_to_lift,
  turning_a_lift_gives_a_lift,
}

// The most corners that a grid is proved to be made with. No memory could hold that many.
const max_corners = 1 << 56

// Each cell of a grid has all of its edges and corners, and no edge dangles.
pub proof fn parts_belong_together<C: Owned + Copy, E: EdgeValue, K: Owned + Copy>(
  grid: Grid<C, E, K>,
  cell: Cell,
  edge: Edge,
  corner: Corner,
) {
  claim (grid.cell(cell) is not none) == (0 <= cell.x < grid.width and 0 <= cell.y < grid.height)
  claim (grid.corner(corner) is not none)
    == (0 <= corner.x <= grid.width and 0 <= corner.y <= grid.height)
  claim if grid.has_cell(edge.cell) { grid.edge(edge) is not none }
  claim if grid.has_corner(Corner(edge.cell.x, edge.cell.y)) or grid.has_edge(edge) {
    (grid.edge(edge) is not none) == (grid.has_corner(edge.start()) and grid.has_corner(edge.end()))
  }
}

pub proof fn neighbors_see_the_same_edge<C: Owned + Copy, E: EdgeValue, K: Owned + Copy>(
  grid: Grid<C, E, K>,
  edge: Edge,
) {
  claim if grid.edge(edge) is some(value) {
    identical(
      grid.edge(edge.cell.neighbor(edge.side).edge(edge.side.opposite())),
      some(value.reversed()),
    )
  }

  edge_value_laws<E>()
}

// The trait's laws would also let a value with a direction look the same from both sides. Here,
// what flows out of one cell flows into the other, and a mirror doesn't change which way.
pub proof fn no_flow_is_lost_at_an_edge(flow: Flow) {
  claim if flow.outward.is_finite() { flow.outward + flow.reversed().outward == 0.0 }
  claim identical(flow.mirrored(), flow)
}

// Whoever may leave on one side may enter on the other, and a mirror doesn't turn a door around.
pub proof fn both_sides_agree_on_who_may_pass(passage: Passage) {
  claim passage.reversed().can_enter == passage.can_leave
  claim passage.reversed().can_leave == passage.can_enter
  claim passage.mirrored() == passage
}

// Both cells name the same two corners at the ends of their edge, so the four around one agree.
pub proof fn neighbors_see_the_same_corners(x: Size, y: Size) {
  spec cell = Cell(x, y)

  claim cell.corner(:north_east) == cell.neighbor(:east).corner(:north_west)
  claim cell.corner(:south_east) == cell.neighbor(:east).corner(:south_west)
  claim cell.corner(:south_west) == cell.neighbor(:south).corner(:north_west)
  claim cell.corner(:south_east) == cell.neighbor(:south).corner(:north_east)
}

// Only a size that no memory could hold is too large.
pub fn fill<C: Owned + Copy, E: EdgeValue, K: Owned + Copy>(
  width: Size,
  height: Size,
  cell: C,
  edge: E,
  corner: K,
) -> Grid<C, E, K> {
  require (width + 1) * (height + 1) <= max_corners
  claim never panics

  Grid.filled(width, height, cell, edge, corner)
}

// Any whole numbers give a crop of exactly that size, or a failure that has the grid's size.
pub fn crop_anything<C: Owned + Copy, E: EdgeValue, K: Owned + Copy>(
  grid: Grid<C, E, K>,
  at: Cell,
  width: Int,
  height: Int,
) -> Grid<C, E, K> fails OutOfBounds {
  claim never panics
  claim succeeds
    == (0 <= at.x <= at.x + width <= grid.width and 0 <= at.y <= at.y + height <= grid.height)
  claim if succeeds { result.width == width and result.height == height }
  claim if fails problem {
    problem == OutOfBounds { width: grid.width, height: grid.height }
  }

  grid.cropped(at, width, height)
}

// Editing a cell's value in place is the same as setting it.
pub fn edit_cell<C: Owned + Copy, E: EdgeValue, K: Owned + Copy>(
  edit grid: Grid<C, E, K>,
  cell: Cell,
  value: C,
) {
  claim never panics
  claim if grid.has_cell(cell) { identical(grid.cell(cell), some(value)) }
  claim every other: Cell {
    other == cell or identical(grid.cell(other), (old grid).cell(other))
  }

  claim every edge: Edge { identical(grid.edge(edge), (old grid).edge(edge)) }
  claim every corner: Corner { identical(grid.corner(corner), (old grid).corner(corner)) }

  if edit grid.cell(cell) is some(stored) { stored = value }
}

// So is editing a corner's.
pub fn edit_corner<C: Owned + Copy, E: EdgeValue, K: Owned + Copy>(
  edit grid: Grid<C, E, K>,
  corner: Corner,
  value: K,
) {
  claim never panics
  claim if grid.has_corner(corner) { identical(grid.corner(corner), some(value)) }
  claim every other: Corner {
    other == corner or identical(grid.corner(other), (old grid).corner(other))
  }

  claim every edge: Edge { identical(grid.edge(edge), (old grid).edge(edge)) }
  claim every cell: Cell { identical(grid.cell(cell), (old grid).cell(cell)) }

  if edit grid.corner(corner) is some(stored) { stored = value }
}

// An edge stays between the same two cells and the same two corners, so a one-way door leads into
// the same room. A rotation keeps its ends in order, and a mirroring swaps them.
pub proof fn transforms_keep_alignment<C: Owned + Copy, E: EdgeValue, K: Owned + Copy>(
  grid: Grid<C, E, K>,
  transform: Transform,
  edge: Edge,
) {
  require grid.has_edge(edge)

  spec after = grid.edge_after(transform, edge)
  spec start = grid.corner_after(transform, edge.start())
  spec end = grid.corner_after(transform, edge.end())

  claim after.cell == grid.cell_after(transform, edge.cell)
  claim after.opposite().cell == grid.cell_after(transform, edge.opposite().cell)
  claim (after.start(), after.end())
    == if transform.is_mirroring() { (end, start) } else { (start, end) }
}

// Each transform is the one that its name says.
pub proof fn cells_go_where_expected<C: Owned + Copy, E: EdgeValue, K: Owned + Copy>(
  grid: Grid<C, E, K>,
  transform: Transform,
  cell: Cell,
) {
  require grid.has_cell(cell)

  spec after = grid.cell_after(transform, cell)
  spec from_east = grid.width - 1 - cell.x
  spec from_south = grid.height - 1 - cell.y

  claim match transform {
    :rotate_clockwise => after.x == from_south and after.y == cell.x
    :rotate_half => after.x == from_east and after.y == from_south
    :rotate_counterclockwise => after.x == cell.y and after.y == from_east
    :mirror_left_right => after.x == from_east and after.y == cell.y
    :mirror_top_bottom => after.x == cell.x and after.y == from_south
    :mirror_diagonal => after.x == cell.y and after.y == cell.x
    :mirror_antidiagonal => after.x == from_south and after.y == from_east
  }
}

pub fn there_and_back<C: Owned + Copy, E: EdgeValue, K: Owned + Copy>(
  grid: Grid<C, E, K>,
  transform: Transform,
) -> Grid<C, E, K> {
  claim identical(result, grid)

  back = transform.inverse()
  once = grid.transformed(transform)
  twice = once.transformed(back)

  proof edge_value_laws<E>()
  prove every cell: Cell { grid.same_cell(twice, cell) } by {
    prove if grid.has_cell(cell) {
      once.cell_after(back, grid.cell_after(transform, cell)) == cell
    }
  }

  proof same_values_same_grid(grid, twice)

  twice
}

// With `there_and_back`, this says that two identical mirrorings restore everything.
pub proof fn a_mirroring_is_its_own_inverse(transform: Transform) {
  claim if transform is :mirror_left_right | :mirror_top_bottom | :mirror_diagonal
      | :mirror_antidiagonal {
    transform.is_mirroring() and transform.inverse() == transform
  }
}

pub fn turn_four_times<C: Owned + Copy, E: EdgeValue, K: Owned + Copy>(
  grid: Grid<C, E, K>,
  turn: Transform,
) -> Grid<C, E, K> {
  require turn is :rotate_clockwise | :rotate_counterclockwise
  claim identical(result, grid)

  one = grid.transformed(turn)
  two = one.transformed(turn)
  three = two.transformed(turn)
  four = three.transformed(turn)

  prove every cell: Cell { grid.same_cell(four, cell) } by {
    prove if grid.has_cell(cell) {
      three.cell_after(
        turn,
        two.cell_after(turn, one.cell_after(turn, grid.cell_after(turn, cell))),
      ) == cell
    }
  }

  prove every edge: Edge { grid.same_edge(four, edge) } by {
    prove if grid.has_edge(edge) {
      three.edge_after(
        turn,
        two.edge_after(turn, one.edge_after(turn, grid.edge_after(turn, edge))),
      ) == edge
    }
  }

  prove every corner: Corner { grid.same_corner(four, corner) } by {
    prove if grid.has_corner(corner) {
      three.corner_after(
        turn,
        two.corner_after(turn, one.corner_after(turn, grid.corner_after(turn, corner))),
      ) == corner
    }
  }

  proof same_values_same_grid(grid, four)

  four
}

// With the rules that refuse, a patch that fits is accepted exactly if it agrees all around its
// rim.
pub fn paste_or_refuse<C: Owned + Copy, E: EdgeValue + Equal, K: Owned + Copy + Equal>(
  edit grid: Grid<C, E, K>,
  patch: Grid<C, E, K>,
  at: Cell,
) {
  spec fits =
    0 <= at.x <= old grid.width - patch.width and 0 <= at.y <= old grid.height - patch.height
  spec edges_agree = every edge: Edge {
    if patch.is_entered_by(at, edge) {
      (old grid).edge(edge) == patch.shifted_edge(edge, -at.x, -at.y)
    }
  }

  spec corners_agree = every corner: Corner {
    if patch.has_rim_corner(at, corner) {
      (old grid).corner(corner) == patch.shifted_corner(corner, -at.x, -at.y)
    }
  }

  claim succeeds == (fits and edges_agree and corners_agree)
  claim if fails { identical(grid, old grid) }

  grid.paste(patch, at, refuse_edge, refuse_corner)
}

// With `keep_existing`, a patch can't knock out a wall or turn a door around, seen from either
// side.
pub fn paste_within_rim<C: Owned + Copy, E: EdgeValue + Equal, K: Owned + Copy + Equal>(
  edit grid: Grid<C, E, K>,
  patch: Grid<C, E, K>,
  at: Cell,
) {
  claim every edge: Edge {
    if patch.has_rim_edge(at, edge) { identical(grid.edge(edge), (old grid).edge(edge)) }
  }

  claim every corner: Corner {
    if patch.has_rim_corner(at, corner) {
      identical(grid.corner(corner), (old grid).corner(corner))
    }
  }

  spec before = grid
  grid.paste(patch, at, keep_existing, keep_existing)

  prove every edge: Edge {
    if patch.has_rim_edge(at, edge) { identical(grid.edge(edge), before.edge(edge)) }
  } by {
    matches_from_both_sides(grid, before, Cell(0, 0), edge)
  }
}

// With `keep_existing`, the whole of a grid survives a join, including the side that was joined.
pub fn join_onto<C: Owned + Copy, E: EdgeValue + Equal, K: Owned + Copy + Equal>(
  grid: Grid<C, E, K>,
  other: Grid<C, E, K>,
  side: Side,
) -> Grid<C, E, K> {
  spec at = grid.place_beside(other, side, 0)

  claim if succeeds {
    every edge: Edge { result.matches_edge(grid, at, edge) }
  }

  claim if succeeds {
    every corner: Corner { result.matches_corner(grid, at, corner) }
  }

  both = grid.joined(other, side, keep_existing, keep_existing)

  prove every edge: Edge {
    if grid.has_edge(edge) { both.matches_edge(grid, at, edge) }
  } by {
    matches_from_both_sides(both, grid, at, edge)
  }

  both
}

// With `keep_existing`, the whole of a grid survives a join at an offset. No filler can knock out a
// wall or turn a door around.
pub fn join_onto_at<C: Owned + Copy, E: EdgeValue + Equal, K: Owned + Copy + Equal>(
  grid: Grid<C, E, K>,
  other: Grid<C, E, K>,
  side: Side,
  offset: Int,
  filler: Filler<C, E, K>,
) -> Grid<C, E, K> {
  spec at = grid.place_beside(other, side, offset)
  spec other_at = other.place_beside(grid, side.opposite(), -offset)

  claim if succeeds {
    every cell: Cell { result.matches_cell(grid, at, cell) }
  }

  claim if succeeds {
    every cell: Cell { result.matches_cell(other, other_at, cell) }
  }

  claim if succeeds {
    every edge: Edge { result.matches_edge(grid, at, edge) }
  }

  claim if succeeds {
    every corner: Corner { result.matches_corner(grid, at, corner) }
  }

  both = grid.joined_at(other, side, offset, filler, keep_existing, keep_existing)

  prove every cell: Cell {
    if grid.has_cell(cell) { both.matches_cell(grid, at, cell) }
  } by {
    prove both.is_joined_cell(
      grid,
      at,
      other,
      other_at,
      filler.cell,
      Cell(at.x + cell.x, at.y + cell.y),
    )
  }

  prove every cell: Cell {
    if other.has_cell(cell) { both.matches_cell(other, other_at, cell) }
  } by {
    prove both.is_joined_cell(
      grid,
      at,
      other,
      other_at,
      filler.cell,
      Cell(other_at.x + cell.x, other_at.y + cell.y),
    )
  }

  prove every edge: Edge {
    if grid.has_edge(edge) { both.matches_edge(grid, at, edge) }
  } by {
    matches_from_both_sides(both, grid, at, edge)
  }

  prove every corner: Corner {
    if grid.has_corner(corner) { both.matches_corner(grid, at, corner) }
  } by {
    prove both.is_joined_corner(
      grid,
      at,
      other,
      other_at,
      filler.corner,
      Corner(at.x + corner.x, at.y + corner.y),
    )
  }

  both
}

// With equally long sides and an offset of 0, a join at an offset is accepted wherever the plain
// join is, and gives the same grid.
pub fn join_at_zero_and_plainly<C: Owned + Copy, E: EdgeValue + Equal, K: Owned + Copy + Equal, F>(
  grid: Grid<C, E, K>,
  other: Grid<C, E, K>,
  side: Side,
  filler: Filler<C, E, K>,
  edge_rule: fn(Disagreement<Edge, E>) -> E fails F,
  corner_rule: fn(Disagreement<Corner, K>) -> K fails F,
) -> ProofOnly<Bool> {
  require if side is :east | :west {
    grid.height == other.height
  } else {
    grid.width == other.width
  }

  claim result

  at_zero: Grid<C, E, K>? = grid.joined_at(other, side, 0, filler, edge_rule, corner_rule) catch _ {
    none
  }

  plain: Grid<C, E, K>? = grid.joined(other, side, edge_rule, corner_rule) catch _ { none }

  prove (at_zero is none) == (plain is none)
  proof if at_zero is some(one) and plain is some(two) {
    prove every cell: Cell { one.same_cell(two, cell) }
    spec at = grid.place_beside(other, side, 0)
    spec other_at = other.place_beside(grid, side.opposite(), 0)
    spec beside = Cell(other_at.x - at.x, other_at.y - at.y)
    prove every corner: Corner {
      if one.has_corner(corner) { one.same_corner(two, corner) }
    } by {
      spec in_grid = Corner(corner.x - at.x, corner.y - at.y)
      spec in_other = Corner(corner.x - other_at.x, corner.y - other_at.y)
      prove one.is_joined_corner(grid, at, other, other_at, filler.corner, corner)
      if grid.shares_corner(other, beside, in_grid) {
        prove grid.has_border_corner(side, in_grid)
        prove identical(
          one.shifted_corner(in_grid, at.x, at.y),
          two.shifted_corner(in_grid, at.x, at.y),
        )
      } else if grid.has_corner(in_grid) {
        prove two.matches_corner(grid, at, in_grid)
      } else {
        prove other.has_corner(in_other)
        prove two.matches_corner(other, other_at, in_other)
      }
    }

    prove every edge: Edge {
      if one.has_edge(edge) and edge.side != side.opposite() { one.same_edge(two, edge) }
    } by {
      spec in_grid = Cell(edge.cell.x - at.x, edge.cell.y - at.y).edge(edge.side)
      spec in_other = Cell(edge.cell.x - other_at.x, edge.cell.y - other_at.y).edge(edge.side)
      prove one.is_joined_edge(grid, at, other, other_at, filler.edge, edge)
      if grid.shares_edge(other, beside, side, in_grid) {
        prove grid.has_border_edge(side, in_grid)
        prove identical(
          one.shifted_edge(in_grid, at.x, at.y),
          two.shifted_edge(in_grid, at.x, at.y),
        )
      } else if grid.has_edge(in_grid) {
        prove not other.has_edge(in_other)
        prove two.matches_edge(grid, at, in_grid)
      } else {
        prove other.has_edge(in_other)
        prove two.matches_edge(other, other_at, in_other)
      }
    }

    prove every edge: Edge {
      if one.has_edge(edge) { one.same_edge(two, edge) }
    } by {
      matches_from_both_sides(two, one, Cell(0, 0), edge)
    }

    same_values_same_grid(one, two)
  }

  proof_only(identical(at_zero, plain))
}

// No offset is too far. Only a result that no memory could hold is too large.
pub fn join_at_any_offset<C: Owned + Copy, E: EdgeValue + Equal, K: Owned + Copy + Equal, F>(
  grid: Grid<C, E, K>,
  other: Grid<C, E, K>,
  side: Side,
  offset: Int,
  filler: Filler<C, E, K>,
  edge_rule: fn(Disagreement<Edge, E>) -> E fails F,
  corner_rule: fn(Disagreement<Corner, K>) -> K fails F,
) -> Grid<C, E, K> {
  spec at = grid.place_beside(other, side, offset)
  spec other_at = other.place_beside(grid, side.opposite(), -offset)
  spec width = max(at.x + grid.width, other_at.x + other.width)
  spec height = max(at.y + grid.height, other_at.y + other.height)

  proved require if grid.touches(other, side, offset) { (width + 1) * (height + 1) <= max_corners }
  claim never panics

  grid.joined_at(other, side, offset, filler, edge_rule, corner_rule)
}

// Generic code is proved for a sample type whose equal values are identical. This has `paste` and
// `joined` proved for floats too, where 0.0 equals -0.0 and a NaN equals nothing.
pub fn paste_and_join_floats<F>(
  edit grid: Grid<F64, Flow, F64>,
  other: Grid<F64, Flow, F64>,
  at: Cell,
  side: Side,
  edge_rule: fn(Disagreement<Edge, Flow>) -> Flow fails F,
  corner_rule: fn(Disagreement<Corner, F64>) -> F64 fails F,
) -> Grid<F64, Flow, F64> {
  grid.paste(other, at, edge_rule, corner_rule)
  grid.joined(other, side, edge_rule, corner_rule)
}

// This does the same for `joined_at`.
pub fn join_floats_at<F>(
  grid: Grid<F64, Flow, F64>,
  other: Grid<F64, Flow, F64>,
  side: Side,
  offset: Int,
  filler: Filler<F64, Flow, F64>,
  edge_rule: fn(Disagreement<Edge, Flow>) -> Flow fails F,
  corner_rule: fn(Disagreement<Corner, F64>) -> F64 fails F,
) -> Grid<F64, Flow, F64> {
  grid.joined_at(other, side, offset, filler, edge_rule, corner_rule)
}

// And this does it for `put_down`.
pub fn put_down_floats<F>(
  edit grid: Grid<F64, Flow, F64>,
  piece: Piece<F64, Flow, F64>,
  at: Cell,
  edge_rule: fn(Disagreement<Edge, Flow>) -> Flow fails F,
  corner_rule: fn(Disagreement<Corner, F64>) -> F64 fails F,
) {
  grid.put_down(piece, at, edge_rule, corner_rule)
}

// The edge between two cells is listed, from one side, exactly if one of them is in the region.
pub proof fn outlines_separate_inside_from_outside(
  region: Set<Cell>,
  cell: Cell,
  side: Side,
  neighbor: Cell,
) {
  require neighbor.x == cell.x + side.dx, neighbor.y == cell.y + side.dy

  spec is_listed = outline(region).has(cell.edge(side))
  spec is_listed_back = outline(region).has(neighbor.edge(side.opposite()))

  claim (is_listed or is_listed_back) == (region.has(cell) != region.has(neighbor))
  claim not (is_listed and is_listed_back)
}

// A pen that follows a loop never has to be lifted, and comes back to where it began.
pub proof fn loops_have_no_gaps(region: Set<Cell>, index: Size, at: Size) {
  claim if outline_loops(region).get(index) is some(edges) and at < edges.size {
    edges[at].end() == edges[if at + 1 < edges.size { at + 1 } else { 0 }].start()
  }
}

// A piece can be asked about any position, however far away.
pub fn read_piece<C: Owned + Copy, E: EdgeValue, K: Owned + Copy>(
  piece: Piece<C, E, K>,
  cell: Cell,
  edge: Edge,
  corner: Corner,
) -> (C?, E?, K?) {
  claim never panics

  (piece.cell(cell), piece.edge(edge), piece.corner(corner))
}

// Lifting cells and then turning the piece is the same as turning the grid and then lifting them.
pub fn lift_and_turn<C: Owned + Copy, E: EdgeValue, K: Owned + Copy>(
  grid: Grid<C, E, K>,
  cells: Set<Cell>,
  moved: Set<Cell>,
  transform: Transform,
) -> (Piece<C, E, K>, Piece<C, E, K>) {
  claim if succeeds and grid.moves_cells(transform, cells, moved) { identical(result.0, result.1) }

  (piece, at) = grid.lifted(cells)
  turned_piece = piece.transformed(transform)
  turned = grid.transformed(transform)
  (other, other_at) = turned.lifted(moved)

  proof if grid.moves_cells(transform, cells, moved) {
    turning_a_lift_gives_a_lift(grid, cells, piece, at, transform, turned, moved, turned_piece)
    there_is_one_way_to_lift(
      turned,
      moved,
      turned_piece,
      grid.rectangle_after(transform, at, piece.width, piece.height),
      other,
      other_at,
    )
  }

  (turned_piece, other)
}

// A piece that's a full rectangle is accepted wherever its crop is, and leaves the same grid.
pub fn put_down_and_paste<C: Owned + Copy, E: EdgeValue + Equal, K: Owned + Copy + Equal, F>(
  grid: Grid<C, E, K>,
  source: Grid<C, E, K>,
  cells: Set<Cell>,
  at: Cell,
  edge_rule: fn(Disagreement<Edge, E>) -> E fails F,
  corner_rule: fn(Disagreement<Corner, K>) -> K fails F,
) -> ProofOnly<Bool> {
  claim if succeeds { result }

  (piece, from) = source.lifted(cells)
  patch = source.cropped(from, piece.width, piece.height)
  if cells.is_empty() or not patch.cells().all(cell => piece.has_cell(cell)) {
    return proof_only(true)
  }

  proof a_full_rectangle_is_its_crop(source, cells, piece, from, patch, at)
  var put = copy grid, pasted = copy grid, is_put = true, is_pasted = true
  put.put_down(piece, at, edge_rule, corner_rule) catch _ { is_put = false }
  pasted.paste(patch, at, edge_rule, corner_rule) catch _ { is_pasted = false }

  spec fits = 0 <= at.x <= grid.width - patch.width and 0 <= at.y <= grid.height - patch.height
  prove if is_put { fits }
  prove if is_put { is_pasted }
  prove if is_pasted { is_put }
  proof if is_put {
    prove every cell: Cell { put.same_cell(pasted, cell) }

    prove every edge: Edge {
      if piece.is_entered_by(at, edge) { identical(put.edge(edge), pasted.edge(edge)) }
    }

    prove every edge: Edge {
      if put.has_edge(edge) { put.same_edge(pasted, edge) }
    } by {
      if patch.has_rim_edge(at, edge) { matches_from_both_sides(pasted, put, Cell(0, 0), edge) }
    }

    same_values_same_grid(put, pasted)
  }

  proof_only(is_put == is_pasted and identical(put, pasted))
}

// An edge that's found in its place from one side is found there from the other.
proof fn matches_from_both_sides<C: Owned + Copy, E: EdgeValue, K: Owned + Copy>(
  grid: Grid<C, E, K>,
  inner: Grid<C, E, K>,
  at: Cell,
  edge: Edge,
) {
  require inner.has_edge(edge), 0 <= at.x <= grid.width, 0 <= at.y <= grid.height
  claim if grid.matches_edge(inner, at, edge.opposite()) { grid.matches_edge(inner, at, edge) }

  edge_value_laws<E>()
}
