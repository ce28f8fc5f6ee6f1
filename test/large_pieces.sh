#!/bin/sh
# Moving a piece of a million cells takes under ten seconds, and so does moving a small one 10,000
# times in a grid of that size, which would take far longer if any call's time depended on the grid.
. test/support/importer.sh

cat >src/main.stet <<'STET'
import acme/wallgrid { Cell, Grid, Passage, refuse_corner, refuse_edge, use_incoming }

const length = 1000

fn main() {
  [job] = Env.args() else panic("expected the name of one job")
  var plan = Grid.filled_by(length, length, cell => length * cell.y + cell.x, _ => Passage.wall, _ => true)
  if job == "corridor" {
    turn_corridor(edit plan)
  } else if job == "closet" {
    move_closet(edit plan)
  } else {
    move_dark_squares(edit plan)
  }
}

type Plan = Grid<Int, Passage, Bool>

// It winds back and forth through every row.
fn turn_corridor(edit plan: Plan) {
  for y in 0..length {
    for x in 1..length { plan.set_edge(Cell(x, y).edge(:west), :open) }
    if y > 0 { plan.set_edge(Cell(if y % 2 == 1 { length - 1 } else { 0 }, y).edge(:north), :open) }
  }

  expected = plan.transformed(:rotate_half)
  cells = plan.reachable(Cell(0, 0), passage => passage.can_leave)
  (corridor, at) = plan.lifted(cells)
  plan.put_down(corridor.transformed(:rotate_half), at, refuse_edge, refuse_corner)
  Console.print("{cells.size} cells turned: {plan == expected}")
}

fn move_closet(edit plan: Plan) {
  plan.set_edge(Cell(500, 500).edge(:north), :open)
  plan.set_edge(Cell(500, 500).edge(:east), :open)
  before = copy plan
  var moved = 0
  for _ in 0..10_000 {
    cells = plan.reachable(Cell(500, 500), passage => passage.can_leave)
    (closet, at) = plan.lifted(cells)
    plan.put_down(closet, at, refuse_edge, refuse_corner)
    moved += cells.size
  }

  Console.print("{moved} cells put back: {plan == before}")
}

// No piece of this size has a longer seam.
fn move_dark_squares(edit plan: Plan) {
  (squares, at) = plan.lifted(plan.region(number => (number / length + number) % 2 == 0))
  var hall = Grid.filled(length, length, 0, Passage.open, false)
  hall.put_down(squares, at, use_incoming, use_incoming)
  Console.print("{hall.edges().count(edge => hall.edge(edge) == :wall)} walls settled")
}
STET

quietly stet build
for job in corridor closet squares; do
  timeout 10 tmp/main $job >>found || { echo "$job crashed or ran out of time (exit code $?)"; exit 1; }
done

diff - found <<EXPECTED
1000000 cells turned: true
30000 cells put back: true
2000000 walls settled
EXPECTED
