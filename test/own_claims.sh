#!/bin/sh
# A program can state its own claims in the terms that the package's claims use, and label their
# arguments. So a term's name, and its parameters' names, have to keep working.
. test/support/importer.sh

cat >src/main.stet <<'STET'
import acme/wallgrid { Cell, Corner, Edge, Grid, Passage, Piece, Side, keep_existing }

type Plan = Grid<Int, Passage, Bool>
type Room = Piece<Int, Passage, Bool>

fn closet(plan: Plan, at: Cell) -> Plan {
  claim if succeeds { every cell: Cell { plan.shows_cell(piece: result, at, cell) } }
  claim if succeeds { every edge: Edge { plan.shows_edge(piece: result, at, edge) } }
  claim if succeeds { every corner: Corner { plan.shows_corner(piece: result, at, corner) } }

  plan.cropped(at, 1, 1)
}

fn doubled(plan: Plan) -> Plan {
  claim if succeeds { result.width == 2 * plan.width and plan.touches(plan, :east, 0) }
  claim if succeeds { result.shows_up_to_seam(piece: plan, Cell(plan.width, 0), :west) }

  plan.joined(plan, :east, keep_existing, keep_existing)
}

pub proof fn positions_count_from_the_room(room: Room, x: Size, y: Size) {
  spec at = Cell(x, y)

  claim room.placed_edge(at, at.edge(:west)) == room.edge(Cell(0, 0).edge(:west))
  claim room.placed_corner(at, Corner(x, y)) == room.corner(Corner(0, 0))
  claim room.touches(:north, Cell(x, y)) == (y == 0 and room.has_cell(Cell(x, y)))
}

fn main() {
  plan = Grid.filled(2, 2, 0, Passage.wall, false)
  Console.print("{doubled(closet(plan, Cell(1, 1))).width}")
}
STET

quietly stet release
out/main >found
echo 2 | diff - found
