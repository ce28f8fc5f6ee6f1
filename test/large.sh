#!/bin/sh
# No call may take much more than the time that the README gives it. This makes each kind of call on
# a million cells, which takes a second or two, and would take many minutes if one were quadratic.
. test/support/importer.sh

cat >src/main.stet <<'STET'
import acme/wallgrid {
  Cell, Filler, Grid, Passage, keep_existing, outline, outline_loops, use_incoming,
}

const length = 1000

type Plan = Grid<Bool, Passage, Int>

fn main() {
  var board = checkerboard()
  Console.print("{board.cells().size} cells, {board.edges().size} edges")
  Console.print("{board.corners().size} corners")
  Console.print("{outline_loops(board.region(is_dark => is_dark)).size} dark squares")

  turned = board.transformed(:rotate_clockwise).cropped(Cell(0, 0), length - 1, length)
  wide = board.joined(turned, :west, keep_existing, use_incoming)
  Console.print("{outline(wide.region(_ => true)).size} edges around the joined boards")

  // A small crop or paste mustn't cost more in a large grid.
  for cell in board.cells() {
    board.paste(board.cropped(Cell(0, 0), 1, 1), cell, use_incoming, keep_existing)
  }

  Console.print("{board.region(is_dark => is_dark).size} dark squares after stamping")
  hall = corridor()
  Console.print("{outline_loops(hall.region(is_dark => is_dark))[0].size} edges around a corridor")

  // The first of these is mostly spare cells, and the second has a very long seam.
  filler = Filler { cell: false, edge: Passage.open, corner: 0 }
  stepped = board.joined_at(board, :north, -length, filler, keep_existing, use_incoming)
  Console.print("{stepped.region(is_dark => not is_dark).size} spare cells beside two boards")
  halls = hall.joined_at(hall, :west, 7, filler, _ => Passage.open, use_incoming)
  Console.print("{halls.region(is_dark => not is_dark).size} spare cells beside two corridors")
}

fn checkerboard() -> Plan {
  var board = Grid.filled(length, length, false, Passage.open, 0)
  for cell in board.cells() {
    board.set_cell(cell, (cell.x + cell.y) % 2 == 0)
    board.set_edge(cell.edge(:west), :exit_only)
    board.set_corner(cell.corner(:north_west), cell.x)
  }

  board
}

// It's two cells wide, so that its seams and its outline are very long.
fn corridor() -> Plan {
  var hall = Grid.filled(1, length * length / 2, false, Passage.open, 0)
  hall.paste(
    Grid.filled(1, hall.height, true, Passage.wall, 1),
    Cell(0, 0),
    use_incoming,
    use_incoming,
  )
  hall.joined(hall, :east, keep_existing, keep_existing)
}
STET

quietly stet build
timeout 45 tmp/main >found || { echo "it crashed or ran out of time (exit code $?)"; exit 1; }

diff - found <<EXPECTED
1000000 cells, 2002000 edges
1002001 corners
500000 dark squares
5998 edges around the joined boards
1000000 dark squares after stamping
1000004 edges around a corridor
2000000 spare cells beside two boards
28 spare cells beside two corridors
EXPECTED
