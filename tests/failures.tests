// Each failure's message, and what a failed call holds. The proofs say when a call fails, but only
// a crop's say what it fails with.
import wallgrid {
  Cell, Conflict, Corner, Edge, Grid, LengthMismatch, OutOfBounds, refuse_corner, refuse_edge,
}
import ./samples { numbered }

expect "{OutOfBounds { width: 3, height: 2 }}" == "outside the grid, which is 3 by 2 cells"
expect "{LengthMismatch { existing: 3, incoming: 4 }}" == "can't join a side of 3 cells to one of 4"
expect "{Conflict.corner(Corner(3, 2))}" == "the grids disagree on corner (3, 2)"

expect "{Conflict.edge(Cell(2, 0).edge(:west))}"
  == "the grids disagree on the west edge of cell (2, 0)"

test "a patch that overhangs is refused before any rule is asked, however far away it is" {
  var grid = numbered(3, 2)
  far = each(Int.min_value(), -1, 3, Int.max_value())
  expect grid.paste(
    numbered(1, 1, series: 2),
    each(Cell(far, 0), Cell(0, far)),
    refuse_edge,
    refuse_corner,
  ) fails OutOfBounds { width: 3, height: 2 }
}

test "sides of different lengths are refused before any rule is asked" {
  expect numbered(3, 2).joined(
    numbered(4, 5, series: 2),
    each(:east, :west),
    refuse_edge,
    refuse_corner,
  ) fails LengthMismatch { existing: 2, incoming: 5 }
}

test "a join's conflict names its place in the existing grid, though that would have moved" {
  plan = Grid.filled(2, 3, "floor", false, 0)
  var wing = Grid.filled(4, 3, "floor", false, 0)
  wing.set_corner(Corner(4, 2), 1)
  expect plan.joined(wing, :west, refuse_edge, refuse_corner) fails Conflict.corner(Corner {
    x: 0,
    y: 2,
  })

  wing.set_edge(Cell(3, 1).edge(:east), true)
  expect plan.joined(wing, :west, refuse_edge, refuse_corner) fails Conflict.edge(Edge {
    cell: Cell { x: 0, y: 1 },
    side: :west,
  })
}

type Unreadable { number: Int }

fn checked(number: Int) -> Int {
  if number % 10 == 2 { fail Unreadable { number } }
  number
}

test "a closure's first failure is passed on" {
  expect numbered(3, 2).region(number => checked(number) > 0) fails Unreadable { number: 1002 }
  expect Grid.filled_by(
    3,
    2,
    cell => checked(10 * cell.y + cell.x),
    _ => false,
    _ => 0,
  ) fails Unreadable { number: 2 }
}
