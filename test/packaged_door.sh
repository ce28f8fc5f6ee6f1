#!/bin/sh
# A program's release enforces EdgeValue's laws even if its edge type comes from another package,
# whose own proofs nobody has run.
set -eu

package=$PWD
work=$(mktemp -d)
trap 'rm -rf "$work"' EXIT
cd "$work"
stet new doors package empty >/dev/null 2>&1
stet new app tool empty >/dev/null 2>&1
(cd doors && stet add "$package" acme/wallgrid >/dev/null 2>&1)
cd app
stet add "$package" acme/wallgrid >/dev/null 2>&1

# Installs a package whose door has these fields, and these bodies for `reversed` and `mirrored`.
add_doors() {
  cat >../doors/doors.stet <<STET
pub module

import acme/wallgrid { EdgeValue }

pub data Door { $1 }

pub Door is EdgeValue {
  fn reversed(self) -> Door { $2 }
  fn mirrored(self) -> Door { $3 }
}
STET
  stet add ../doors acme/doors >report 2>&1 || { cat report; exit 1; }
}

# Releases a program that mirrors this grid twice.
release() {
  cat >src/main.stet <<STET
import acme/doors
import acme/wallgrid

fn main() {
  plan = $1
  Console.print("{plan.transformed(:mirror_left_right).transformed(:mirror_left_right) == plan}")
}
STET
  stet release >report 2>&1
}

expect_refused() {
  if release "$1" || ! grep -q 'keeps_laws<Door>' report; then
    echo "$1 wasn't refused for breaking a law, with this door:"
    cat ../doors/doors.stet report
    exit 1
  fi
}

expect_restored() {
  release "$1" || { cat report; exit 1; }
  [ "$(out/main)" = true ] || { echo "two mirrorings didn't restore $1"; exit 1; }
}

filled='wallgrid.Grid.filled(2, 1, 0, doors.Door {}, false)'

add_doors 'is_left: Bool = false' self 'Door { is_left: true }'
expect_refused "$filled"
add_doors 'is_left: Bool = false' self 'Door { is_left: not @is_left }'
expect_restored "$filled"
