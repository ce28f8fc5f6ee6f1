import wallgrid {
  Cell, Conflict, Corner, Disagreement, Edge, Filler, Flow, Grid, LengthMismatch, OutOfBounds,
  Passage, Side, keep_existing, refuse_corner, refuse_edge, use_incoming,
}
import ./meeting { listen }
import ./samples { Plan, numbered_plan }

fn house() -> Plan {
  var plan = numbered_plan(3, 4)
  plan.set_edge(Cell(2, 1).edge(:east), :exit_only)
  plan
}

fn wing() -> Plan {
  var plan = numbered_plan(2, 2, first: 100)
  plan.set_corner(Corner(0, 1), true)
  plan.set_edge(Cell(0, 0).edge(:east), :open)
  plan
}

const blank = Filler { cell: -1, edge: Passage.wall, corner: false }

fn spare_cells(plan: Plan) -> Set<Cell> { plan.region(number => number == -1) }

test "a wing joins part of a wall, and the rules are asked where that part differs" {
  joined = listen(house(), :join_at(wing(), :east, 1, blank), keep_existing, keep_existing)
  plan = joined.grid
  expect (plan.width, plan.height) == (5, 4)
  expect plan.cell(Cell(2, 1)) == 12
  expect plan.cell(Cell(3, 1)) == 100
  expect plan.cell(Cell(4, 2)) == 111
  expect spare_cells(plan) == Set.of([Cell(3, 0), Cell(4, 0), Cell(3, 3), Cell(4, 3)])
  expect joined.asked_edges() == [Cell(2, 1).edge(:east)]
  expect joined.asked_corners() == [Corner(3, 2)]
  expect plan.edge(Cell(3, 1).edge(:west)) == :entry_only
  expect plan.edge(Cell(3, 1).edge(:east)) == :open
  expect plan.edges().count(edge => plan.edge(edge) != :wall) == 2
  expect plan.corners().all(corner => plan.corner(corner) == false)
}

test "a filler of walls doesn't close an opening that a spare cell shares with the house" {
  var open_house = Grid.filled(3, 4, 0, Passage.wall, false)
  open_house.set_edge(Cell(2, 0).edge(:east), :open)
  walled_wing = Grid.filled(2, 2, 1, Passage.wall, false)

  // These rules would fail the call if they were asked anything.
  plan = open_house.joined_at(walled_wing, :east, 1, blank, refuse_edge, refuse_corner)
  expect spare_cells(plan).has(Cell(3, 0))
  expect plan.edge(Cell(3, 0).edge(:west)) == :open
}

test "the wing's values can be taken, or refused" {
  plan = house().joined_at(wing(), :east, 1, blank, use_incoming, use_incoming)
  expect plan.edge(Cell(3, 1).edge(:west)) == :wall
  expect plan.corner(Corner(3, 2)) == true
  expect house().joined_at(wing(), :east, 1, blank, refuse_edge, refuse_corner) fails Conflict.edge(
    Edge { cell: Cell { x: 2, y: 1 }, side: :east }
  )
}

test "the house can be joined to the wing instead, and the rules then look from the wing" {
  joined = listen(wing(), :join_at(house(), :west, -1, blank), use_incoming, use_incoming)
  expect joined.grid == house().joined_at(wing(), :east, 1, blank, keep_existing, keep_existing)
  expect joined.edge_questions == [
    Disagreement {
      at: Cell(0, 0).edge(:west),
      existing: Passage.wall,
      incoming: Passage.entry_only,
    },
  ]
  expect joined.asked_corners() == [Corner(0, 1)]
}

test "a wing that sticks out to the north-west moves the house" {
  plan = house().joined_at(wing(), :north, -1, blank, refuse_edge, refuse_corner)
  expect (plan.width, plan.height) == (4, 6)
  expect plan.cell(Cell(0, 0)) == 100
  expect plan.cell(Cell(1, 2)) == 0
  expect plan.cell(Cell(3, 5)) == 32
  expect spare_cells(plan).size == 8
  expect plan.edge(Cell(3, 3).edge(:east)) == :exit_only
}

test "the sides may touch at just one corner" {
  plan = house().joined_at(wing(), :south, -2, blank, refuse_edge, refuse_corner)
  expect (plan.width, plan.height) == (5, 6)
  expect plan.cell(Cell(2, 0)) == 0
  expect plan.cell(Cell(0, 4)) == 100
  expect spare_cells(plan).size == 14
}

test "sides that don't touch are refused, however far apart they are" {
  offset = each(Int.min_value(), -3, 4, Int.max_value())
  expect house()
    .joined_at(wing(), :south, offset, blank, refuse_edge, refuse_corner) fails OutOfBounds {
      width: 3,
      height: 4,
    }
}

test "the filler's edge is seen looking east or south" {
  flow = Flow { outward: 1.0 }
  (wide, tall) = (Grid.filled(2, 1, 0, flow, false), Grid.filled(1, 3, 0, flow, false))
  filler = Filler { cell: 0, edge: flow, corner: false }
  expect wide.joined_at(tall, :east, -1, filler, refuse_edge, refuse_corner)
    == Grid.filled(3, 3, 0, flow, false)
}

test "a mirror image at offset 0 is a plain join" {
  mirrored = house().transformed(:mirror_left_right)
  joined = listen(house(), :join_at(mirrored, :east, 0, blank), keep_existing, refuse_corner)
  expect joined.grid == house().joined(mirrored, :east, keep_existing, keep_existing)
  expect joined.asked_edges() == [Cell(2, 1).edge(:east)]
}

test "the plain join still refuses the wing" {
  expect house().joined(wing(), :east, keep_existing, keep_existing) fails LengthMismatch {
    existing: 4,
    incoming: 2,
  }
}

test "an open filler doesn't knock out a wall, a door or a corner that a spare cell shares" {
  lawn = Filler { cell: -1, edge: Passage.open, corner: true }
  plan = house().joined_at(wing(), :east, 3, lawn, refuse_edge, keep_existing)
  expect plan.cropped(Cell(0, 0), 3, 4) == house()
  expect plan.edge(Cell(3, 1).edge(:west)) == :entry_only
  expect plan.edge(Cell(4, 2).edge(:south)) == :wall
  expect plan.corner(Corner(5, 3)) == false

  // These belong to spare cells alone.
  expect plan.edge(Cell(3, 1).edge(:east)) == :open
  expect plan.edge(Cell(3, 0).edge(:north)) == :open
  expect plan.corner(Corner(4, 2)) == true
}

test "no rule is asked if the sides don't touch" {
  expect house().joined_at(
    wing(),
    each(Side.all),
    each(-3, 5),
    blank,
    _ => panic("asked about an edge"),
    _ => panic("asked about a corner"),
  ) fails OutOfBounds { width: 3, height: 4 }
}
