import random
import wallgrid { Cell, Grid, OutOfBounds, Passage, Side }
import ./samples { Extent, Plan }

fn may_leave(passage: Passage) -> Bool { passage.can_leave }

// A one-way door leads from the first cell into the second, and the rest is open to the east.
fn hallway() -> Plan {
  var hall = Grid.filled(3, 1, 0, Passage.wall, false)
  hall.set_edge(Cell(0, 0).edge(:east), :exit_only)
  hall.set_edge(Cell(1, 0).edge(:east), :open)
  hall.set_edge(Cell(2, 0).edge(:east), :open)
  hall
}

test "a one-way door is followed one way only, and an opening in the border leads nowhere" {
  hall = hallway()
  expect hall.reachable(Cell(0, 0), may_leave) == Set.of(hall.cells())
  expect hall.reachable(Cell(2, 0), may_leave) == Set.of([Cell(1, 0), Cell(2, 0)])
  expect hall.reachable(Cell(0, 0), passage => passage == :open) == Set.of([Cell(0, 0)])
}

test "a start outside the grid is refused, however far away it is" {
  far = each(Int.min_value(), -1, 3, Int.max_value())
  expect hallway().reachable(each(Cell(far, 0), Cell(0, far)), may_leave) fails OutOfBounds {
    width: 3,
    height: 1,
  }
}

test "only edges that lead to a new cell are asked about" {
  var asked = List<Passage>()
  _ = hallway().reachable(Cell(2, 0), passage => {
    asked.push(passage)
    true
  })

  expect asked == [:open, :entry_only]
}

type Locked {}

test "the test's failure is passed on" {
  expect hallway().reachable(Cell(2, 0), passage => if passage == :open {
    true
  } else {
    fail Locked {}
  }) fails Locked {}
}

// Sweeps the whole maze for cells that can be entered from a known one, once for each cell.
fn swept(maze: Plan, start: Cell) -> Set<Cell> {
  var known = Set.of([start])
  for _ in maze.cells() {
    for cell in maze.cells() {
      is_entered = Side.all.any(
        side => known.has(cell.neighbor(side)) and maze.edge(cell.edge(side))?.can_enter == true
      )

      if is_entered { known.add(cell) }
    }
  }

  known
}

test "picking out agrees with sweeping the maze" (width: Extent, height: Extent, seed: u64) {
  var rng = random.new(seed)
  maze = Grid.filled_by(width + 1, height + 1, _ => 0, _ => Passage.all[rng.below(4)], _ => false)
  for start in maze.cells() {
    expect maze.reachable(start, may_leave) == swept(maze, start)
  }
}
