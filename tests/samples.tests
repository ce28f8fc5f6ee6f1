// The grids, sets of cells and rules that several files of tests use.
import random
import wallgrid { Cell, Corner, Disagreement, Edge, EdgeValue, Grid, Passage, Piece }

// It points both across its edge and along it, so each way of turning it looks different.
pub data Arrow { id: Int, points_out: Bool, points_right: Bool }

pub Arrow is EdgeValue {
  fn reversed(self) -> Arrow {
    Arrow { id: @id, points_out: not @points_out, points_right: not @points_right }
  }

  fn mirrored(self) -> Arrow { Arrow { ..self, points_right: not @points_right } }
}

pub type Sample = Grid<Int, Arrow, Text>
pub type SamplePiece = Piece<Int, Arrow, Text>

// A width or a height.
pub type Extent = Int where 0 <= it <= 4

// A coordinate in or just around a sample.
pub type Near = Int where -2 <= it <= 6

// Every value is different, so one in the wrong place is always noticed. Samples with different
// `series` have no value in common.
pub fn numbered(width: Size, height: Size, series: Int = 1) -> Sample {
  Grid.filled_by(
    width,
    height,
    cell => series * 1000 + cell.y * 10 + cell.x,
    edge => Arrow {
      id: series * 1000 + edge.cell.y * 100 + edge.cell.x * 10 + Int(edge.side),
      points_out: edge.cell.x % 2 == 0,
      points_right: edge.cell.y % 2 == 0,
    },
    corner => "{series}: {corner.x}, {corner.y}",
  )
}

// Its edges and corners have few values, so two of these agree at some places and not at others.
pub fn speckled(width: Size, height: Size, seed: u64) -> Sample {
  var cells = random.new(seed), edges = random.new(seed +% 1), corners = random.new(seed +% 2)
  Grid.filled_by(
    width,
    height,
    _ => cells.below(1_000_000),
    _ => Arrow { id: 1, points_out: edges.below(2) == 0, points_right: edges.below(2) == 0 },
    _ => if corners.below(2) == 0 { "a" } else { "b" },
  )
}

// These two rules leave a mark wherever they're asked, and treat the two grids differently.

pub fn mark_edge(seam: Disagreement<Edge, Arrow>) -> Arrow { Arrow { ..seam.incoming, id: 2 } }

pub fn mark_corner(seam: Disagreement<Corner, Text>) -> Text { seam.existing + seam.incoming }

// The cells of a rectangle whose bits are set, counting row by row.
pub fn cells_by_bits(bits: Int, at: Cell, width: Size, height: Size) -> Set<Cell> {
  var cells = Set<Cell>()
  for i in 0..width * height {
    if ((bits >> i) & 1) == 1 { cells.add(Cell(at.x + i % width, at.y + i / width)) }
  }

  cells
}

pub type Plan = Grid<Int, Passage, Bool>

// These two differ on every cell, edge and corner.

pub fn hall() -> Plan { Grid.filled(4, 4, 0, Passage.open, false) }

pub fn block(width: Size, height: Size) -> Plan {
  Grid.filled(width, height, 1, Passage.wall, true)
}

// Its edges are all walls, and the cell (x, y) has the number `first + 10 * y + x`.
pub fn numbered_plan(width: Size, height: Size, first: Int = 0, has_pillars: Bool = false) -> Plan {
  Grid.filled_by(
    width,
    height,
    cell => first + 10 * cell.y + cell.x,
    _ => Passage.wall,
    _ => has_pillars,
  )
}

// It's all walls and pillars, apart from one one-way door.
pub fn walled_plan() -> Plan {
  var plan = numbered_plan(4, 3, has_pillars: true)
  plan.set_edge(Cell(1, 1).edge(:east), :exit_only)
  plan
}

// The door of `walled_plan` leads from these cells into their notch.
pub fn l_cells() -> Set<Cell> { Set.of([Cell(1, 1), Cell(1, 2), Cell(2, 2)]) }
