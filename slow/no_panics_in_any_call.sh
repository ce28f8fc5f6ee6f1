#!/bin/sh
# A program that must not panic can make every call, as the README says, on sizes that it only knows
# to be small. Its release rules out the package's guards anew for its own types, so this tries
# several kinds. It takes a few minutes. Run it from the package's folder.
. test/support/importer.sh

# Takes the types on cells, edges and corners, and then a value of each.
expect_released() {
  cat >src/main.stet <<STET
import acme/wallgrid {
  Cell, Corner, EdgeValue, Filler, Flow, Grid, Passage, Undirected, keep_existing, outline,
  outline_loops, refuse_corner, refuse_edge, use_incoming,
}

must not panic

type Length = Int where 0 <= it <= 1000
type Plan = Grid<$1>
type Percent = Int where 0 <= it <= 100

data Door { at: Percent }

Door is EdgeValue {
  fn reversed(self) -> Door { Door { at: 100 - @at } }
  fn mirrored(self) -> Door { @reversed() }
}

fn row(width: Length) -> Plan {
  claim never panics

  Grid.filled_by(width, 1, _ => $2, _ => $3, _ => $4)
}

fn with_wing(house: Plan, wing: Plan, offset: Int) -> Plan {
  require house.width <= 1000, house.height <= 1000, wing.width <= 1000, wing.height <= 1000
  claim never panics

  lawn = Filler<$1> { cell: $2, edge: $3, corner: $4 }
  house.joined_at(wing, :east, offset, lawn, keep_existing, keep_existing)
}

fn follow(plan: Plan, cell: Cell) -> Text {
  claim never panics

  if not plan.has_cell(cell) { return "outside" }
  moved = plan.cell_after(:rotate_half, cell)
  edge = plan.edge_after(:rotate_half, cell.edge(:east))
  corner = plan.corner_after(:rotate_half, cell.corner(:north_west))
  "{moved.x} {edge.side.name} {corner.x}"
}

fn main() {
  size = Length.of(Env.args().size + 2) else return
  var plan: Plan = Grid.filled(size, size, $2, $3, $4)
  last = Cell(size - 1, size - 1)
  plan.set_cell(last.neighbor(:west), $2)
  plan.set_edge(last.edge(:east).opposite(), $3)
  plan.set_corner(last.corner(:south_east), $4)
  if edit plan.cell(last) is some(value) { value = $2 }
  Console.print("{plan.corner(last.edge(:east).start()) == plan.corner(last.edge(:east).end())}")

  plan.paste(plan.cropped(last, size - 1, 1), last, refuse_edge, refuse_corner)
  both = plan.joined(plan.transformed(:mirror_diagonal), :east, seam => seam.incoming, use_incoming)
  Console.print("{both.cells().size} {both.edges().size} {both.corners().size}")
  Console.print("{both.border(:east).size} {outline(both.region(_ => true)).size}")

  (room, at) = both.lifted(both.reachable(last, _ => false))
  plan.put_down(room.transformed(:rotate_half), at, keep_existing, keep_existing)
  Console.print("{outline_loops(room.cells()).size} {room.cell(at) is none}")
  Console.print("{room.edge(at.edge(:west)) is none} {room.corner(Corner(1, 1)) is none}")

  wing = row(size)
  if both.width > 1000 or both.height > 1000 or wing.width > 1000 or wing.height > 1000 { return }
  Console.print("{with_wing(both, wing, -1).height}")
  Console.print(follow(plan, Cell(0, 0)))
}
STET

  stet release >report 2>&1 || { echo "Grid<$1> wasn't released:"; cat report; exit 1; }
  out/main >found
  diff - found <<EXPECTED
true
8 22 15
2 12
1 true
true false
3
1 west 2
EXPECTED
}

expect_released 'Text, Passage, Bool' '"hall"' Passage.wall false
expect_released 'F64, Flow?, F64?' 0.5 'some(Flow { outward: 1.0 })' 'some(0.5)'
expect_released 'List<Int>, Door, Set<Int>' '[1]' 'Door { at: 10 }' 'Set.of([1])'
expect_released 'Int, Undirected<Text>, ()' 0 'Undirected<Text> { value: "brick" }' '()'
