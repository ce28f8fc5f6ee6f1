#!/bin/sh
# EdgeValue's laws have to hold exactly, so a reversal that rounds is refused, although it builds.
. test/support/importer.sh

cat >src/main.stet <<'STET'
import acme/wallgrid { Cell, EdgeValue, Grid }

data Door { at: F64 }

Door is EdgeValue {
  fn reversed(self) -> Door { Door { at: 1.0 - @at } }
}

fn main() {
  var plan = Grid.filled(2, 1, 0, Door { at: 0.5 }, 0)
  plan.set_edge(Cell(1, 0).edge(:west), Door { at: 0.1 })
  if plan.edge(Cell(1, 0).edge(:west)) is some(door) { Console.print("{door.at}") }
}
STET
quietly stet build
tmp/main >found
echo 0.09999999999999998 | diff - found
if stet release >report 2>&1 || ! grep -q 'keeps_laws<Door>' report; then
  echo "a type whose reversal rounds wasn't refused for breaking a law:"
  cat report
  exit 1
fi
