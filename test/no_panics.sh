#!/bin/sh
# A program that must not panic can be released, and needs to say nothing if its sizes are constants.
. test/support/importer.sh

cat >src/main.stet <<'STET'
import acme/wallgrid { Cell, Grid, Passage, keep_existing, outline }

must not panic

fn main() {
  var plan = Grid.filled(2, 1, 0, Passage.wall, false)
  plan.set_edge(Cell(0, 0).edge(:east), :open)
  plan.paste(plan.cropped(Cell(0, 0), 1, 1), Cell(1, 0), keep_existing, keep_existing)
  both = plan.joined(plan.transformed(:rotate_half), :east, keep_existing, keep_existing)
  cells = both.reachable(Cell(0, 0), passage => passage.can_leave)
  (room, _) = both.lifted(cells)
  plan.put_down(room.transformed(:rotate_half), Cell(0, 0), keep_existing, keep_existing)
  Console.print("{outline(cells).size}")
}
STET

quietly stet release
out/main >found
echo 6 | diff - found
