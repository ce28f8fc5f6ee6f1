#!/bin/sh
# A lawful program has to be able to ship, whichever calls it makes. The package's own proofs don't
# show that, since some kinds of claim are proved again for each importer's types. Traffic's
# reversal can overflow, and Toll is generic.
. test/support/importer.sh

cat >src/main.stet <<'STET'
import acme/wallgrid {
  Cell, Corner, EdgeValue, Filler, Grid, keep_existing, outline_loops, refuse_corner,
}

data Traffic { leaving: Int }

Traffic is EdgeValue {
  fn reversed(self) -> Traffic { Traffic { leaving: -@leaving } }
}

data Toll<E: EdgeValue> { way: E, price: Int }

Toll<E> is EdgeValue {
  fn reversed(self) -> Toll<E> { Toll { ..self, way: @way.reversed() } }
  fn mirrored(self) -> Toll<E> { Toll { ..self, way: @way.mirrored() } }
  spec fn keeps_laws(self) -> Bool { @way.keeps_laws() }
}

fn main() {
  toll = Toll { way: Traffic { leaving: 3 }, price: 5 }
  var town = Grid.filled(2, 2, "house", toll, false)
  town.set_cell(Cell(0, 0), "park")
  town.set_edge(Cell(0, 0).edge(:north), toll)
  town.set_corner(Corner(1, 1), true)
  town.paste(town.cropped(Cell(0, 0), 1, 1), Cell(1, 1), seam => seam.incoming, keep_existing)
  both = town.joined(town.transformed(:mirror_left_right), :east, keep_existing, refuse_corner)
  Console.print("{outline_loops(both.region(name => name == "park")).size}")

  (street, at) = town.lifted(town.reachable(Cell(0, 0), edge => edge.way.leaving > 0))
  town.put_down(street.transformed(:mirror_left_right), at, keep_existing, keep_existing)
  Console.print("{town.cell(Cell(1, 0)) else "nothing"}")

  fields = Filler { cell: "field", edge: toll, corner: false }
  county = town.joined_at(both, :south, -1, fields, keep_existing, keep_existing)
  Console.print("{county.region(name => name == "field").size}")
}
STET
quietly stet release
out/main >found
diff - found <<EXPECTED
3
park
4
EXPECTED
