#!/bin/sh
# Neighbors only agree, and transforms only undo each other, if an edge type keeps EdgeValue's laws.
# This imports the package as a user would, and checks that their proofs enforce each law,
# and accept a type that keeps them.
. test/support/importer.sh

# Proves a program whose edge type has these bodies for `reversed` and `mirrored`.
prove() {
  cat >src/main.stet <<STET
import acme/wallgrid { Cell, EdgeValue, Grid }

data Door { is_out: Bool, is_left: Bool }

Door is EdgeValue {
  fn reversed(self) -> Door { Door { $1 } }
  fn mirrored(self) -> Door { Door { $2 } }
}

fn main() {
  plan = Grid.filled(2, 1, 0, Door { is_out: true, is_left: true }, 0)
  turned = plan.transformed(:mirror_left_right)
  Console.print("{turned.edge(Cell(0, 0).edge(:west)) == plan.edge(Cell(0, 0).edge(:west))}")
}
STET
  stet prove >report 2>&1
}

expect_refused() {
  status=0
  prove "$2" "$3" || status=$?
  if [ "$status" -ne 3 ] || ! grep -q keeps_laws report; then
    echo "a type whose $1 wasn't refused for breaking a law (exit code $status):"
    cat report
    exit 1
  fi
}

reversed='is_out: not @is_out, is_left: not @is_left'
mirrored='..self, is_left: not @is_left'
prove "$reversed" "$mirrored" || { cat report; exit 1; }

expect_refused "reversal doesn't undo itself" '..self, is_out: true' "$mirrored"
expect_refused "mirroring doesn't undo itself" '..self, is_out: not @is_out' '..self, is_left: true'
expect_refused "reversal and mirroring depend on their order" 'is_out: @is_left, is_left: @is_out' "$mirrored"

# The laws have to hold exactly, so a reversal that rounds is refused, although it builds.
cat >src/main.stet <<'STET'
import acme/wallgrid { Cell, EdgeValue, Grid }

data Door { at: F64 }

Door is EdgeValue {
  fn reversed(self) -> Door { Door { at: 1.0 - @at } }
}

fn main() {
  var plan = Grid.filled(2, 1, 0, Door { at: 0.5 }, 0)
  plan.set_edge(Cell(1, 0).edge(:west), Door { at: 0.1 })
  if plan.edge(Cell(1, 0).edge(:west)) is some(door) { Console.print("{door.at}") }
}
STET
quietly stet build
tmp/main >found
echo 0.09999999999999998 | diff - found
if stet release >report 2>&1 || ! grep -q 'keeps_laws<Door>' report; then
  echo "a type whose reversal rounds wasn't refused for breaking a law:"
  cat report
  exit 1
fi

# A lawful program has to be able to ship, whichever calls it makes. The package's own proofs don't
# show that, since some kinds of claim are proved again for each importer's types. Traffic's
# reversal can overflow, and Toll is generic.
cat >src/main.stet <<'STET'
import acme/wallgrid {
  Cell, Corner, EdgeValue, Filler, Grid, keep_existing, outline_loops, refuse_corner,
}

data Traffic { leaving: Int }

Traffic is EdgeValue {
  fn reversed(self) -> Traffic { Traffic { leaving: -@leaving } }
}

data Toll<E: EdgeValue> { way: E, price: Int }

Toll<E> is EdgeValue {
  fn reversed(self) -> Toll<E> { Toll { ..self, way: @way.reversed() } }
  fn mirrored(self) -> Toll<E> { Toll { ..self, way: @way.mirrored() } }
  spec fn keeps_laws(self) -> Bool { @way.keeps_laws() }
}

fn main() {
  toll = Toll { way: Traffic { leaving: 3 }, price: 5 }
  var town = Grid.filled(2, 2, "house", toll, false)
  town.set_cell(Cell(0, 0), "park")
  town.set_edge(Cell(0, 0).edge(:north), toll)
  town.set_corner(Corner(1, 1), true)
  town.paste(town.cropped(Cell(0, 0), 1, 1), Cell(1, 1), seam => seam.incoming, keep_existing)
  both = town.joined(town.transformed(:mirror_left_right), :east, keep_existing, refuse_corner)
  Console.print("{outline_loops(both.region(name => name == "park")).size}")

  (street, at) = town.lifted(town.reachable(Cell(0, 0), edge => edge.way.leaving > 0))
  town.put_down(street.transformed(:mirror_left_right), at, keep_existing, keep_existing)
  Console.print("{town.cell(Cell(1, 0)) else "nothing"}")

  fields = Filler { cell: "field", edge: toll, corner: false }
  county = town.joined_at(both, :south, -1, fields, keep_existing, keep_existing)
  Console.print("{county.region(name => name == "field").size}")
}
STET
quietly stet release
out/main >found
diff - found <<EXPECTED
3
park
4
EXPECTED
