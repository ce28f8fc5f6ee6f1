#!/bin/sh
# A program that must only panic explicitly can be released without limiting a grid's size. A size
# that's too large then stops it with a panic.
. test/support/importer.sh

cat >src/main.stet <<'STET'
import acme/wallgrid { Grid, Passage }

must only panic explicitly

fn size_of(text: Str) -> Size? { Size.of(try text.to_int()) }

fn main() {
  [across, down] = Env.args() else return
  width = size_of(across.utf8_lossy()) else return
  height = size_of(down.utf8_lossy()) else return
  plan = Grid.filled(width, height, 0, Passage.wall, false)
  Console.print("{plan.transformed(:rotate_clockwise).width} {plan.edges().size}")
}
STET

quietly stet release
out/main 3 2 >found
echo 2 17 | diff - found

if out/main 4294967296 4294967296 >report 2>&1 || ! grep -q '^stopped: ' report; then
  echo "a size that's too large didn't stop it with a panic:"
  cat report
  exit 1
fi
