#!/bin/sh
# Neighbors only agree, and transforms only undo each other, if an edge type keeps EdgeValue's laws.
# This checks that an importer's proofs enforce each law, and accept a type that keeps them.
. test/support/importer.sh

# Proves a program whose edge type has these bodies for `reversed` and `mirrored`.
prove() {
  cat >src/main.stet <<STET
import acme/wallgrid { Cell, EdgeValue, Grid }

data Door { is_out: Bool, is_left: Bool }

Door is EdgeValue {
  fn reversed(self) -> Door { Door { $1 } }
  fn mirrored(self) -> Door { Door { $2 } }
}

fn main() {
  plan = Grid.filled(2, 1, 0, Door { is_out: true, is_left: true }, 0)
  turned = plan.transformed(:mirror_left_right)
  Console.print("{turned.edge(Cell(0, 0).edge(:west)) == plan.edge(Cell(0, 0).edge(:west))}")
}
STET
  stet prove >report 2>&1
}

expect_refused() {
  status=0
  prove "$2" "$3" || status=$?
  if [ "$status" -ne 3 ] || ! grep -q keeps_laws report; then
    echo "a type whose $1 wasn't refused for breaking a law (exit code $status):"
    cat report
    exit 1
  fi
}

reversed='is_out: not @is_out, is_left: not @is_left'
mirrored='..self, is_left: not @is_left'
prove "$reversed" "$mirrored" || { cat report; exit 1; }

expect_refused "reversal doesn't undo itself" '..self, is_out: true' "$mirrored"
expect_refused "mirroring doesn't undo itself" '..self, is_out: not @is_out' '..self, is_left: true'
expect_refused "reversal and mirroring depend on their order" 'is_out: @is_left, is_left: @is_out' "$mirrored"
