#!/bin/sh
# A program's release enforces EdgeValue's laws even if its edge type comes from another package,
# whose own proofs nobody has run.
. test/support/importer.sh
(new_importer doors package)

# Installs a package whose door has these fields, and these bodies for `reversed` and `mirrored`.
add_doors() {
  cat >../doors/doors.stet <<STET
pub module

import acme/wallgrid { EdgeValue, Grid }

pub data Door { $1 }

pub Door is EdgeValue {
  fn reversed(self) -> Door { $2 }
  fn mirrored(self) -> Door { $3 }
}

pub fn ready_made() -> Grid<Int, Door, Bool> { grid_of(Door {}) }

pub fn grid_of<E: EdgeValue>(edge: E) -> Grid<Int, E, Bool> { Grid.filled(2, 1, 0, edge, false) }
STET
  quietly stet add ../doors acme/doors
}

# Releases a program that mirrors this grid twice.
release() {
  cat >src/main.stet <<STET
import acme/doors
import acme/wallgrid

fn main() {
  plan = $1
  Console.print("{plan.transformed(:mirror_left_right).transformed(:mirror_left_right) == plan}")
}
STET
  stet release >report 2>&1
}

expect_refused() {
  if release "$1" || ! grep -q 'keeps_laws<Door>' report; then
    echo "$1 wasn't refused for breaking a law, with this door:"
    cat ../doors/doors.stet report
    exit 1
  fi
}

expect_restored() {
  release "$1" || { cat report; exit 1; }
  [ "$(out/main)" = true ] || { echo "two mirrorings didn't restore $1"; exit 1; }
}

filled='wallgrid.Grid.filled(2, 1, 0, doors.Door {}, false)'

add_doors 'is_left: Bool = false' self 'Door { is_left: true }'
expect_refused "$filled"
add_doors 'is_left: Bool = false' self 'Door { is_left: not @is_left }'
expect_restored "$filled"

# Runs a check on each way that a program can come by a grid of doors.
for_each_grid() {
  $1 "$filled"
  $1 'wallgrid.Grid.filled_by(2, 1, _ => 0, _ => doors.Door {}, _ => false)'
  $1 'wallgrid.Grid<Int, doors.Door?, Bool>.filled(2, 1, 0, doors.Door {}, false)'
  $1 'doors.grid_of(doors.Door {})'
  $1 'doors.ready_made()'
}

fields='is_out: Bool = false, is_left: Bool = false'
reversed='Door { is_out: not @is_out, is_left: not @is_left }'
mirrored='Door { ..self, is_left: not @is_left }'
add_doors "$fields" "$reversed" "$mirrored"
for_each_grid expect_restored

# Each of these breaks just one of the three laws.
add_doors "$fields" 'Door { ..self, is_out: true }' "$mirrored"
for_each_grid expect_refused
add_doors "$fields" 'Door { ..self, is_out: not @is_out }' 'Door { ..self, is_left: true }'
for_each_grid expect_refused
add_doors "$fields" 'Door { is_out: @is_left, is_left: @is_out }' "$mirrored"
for_each_grid expect_refused
