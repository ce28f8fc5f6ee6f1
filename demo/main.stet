// Draws one apartment, mirrors it to make a pair, pastes in a shared closet and measures a room.
import wallgrid {
  Cell, Corner, Disagreement, Grid, Passage, outline, outline_loops, refuse_corner, refuse_edge,
  use_incoming,
}

table Room | letter: Str {
  living   | "L"
  bedroom  | "B"
  closet   | "C"
}

// A corner is true if it has a pillar.
type Plan = Grid<Room, Passage, Bool>

fn apartment() -> Plan {
  var plan = Grid.filled(4, 3, Room.living, Passage.open, false)
  for cell in [Cell(0, 0), Cell(1, 0), Cell(0, 1)] { plan.set_cell(cell, :bedroom) }
  for room in Room.all {
    for edge in outline(plan.region(other => other == room)) { plan.set_edge(edge, :wall) }
  }

  plan.set_edge(Cell(0, 1).edge(:east), :open)
  plan.set_edge(Cell(2, 2).edge(:south), :open)
  plan.set_edge(Cell(0, 0).edge(:west), :exit_only)  // This is the fire escape.
  plan.set_corner(Cell(2, 0).corner(:south_east), true)
  plan
}

fn closet() -> Plan {
  var plan = Grid.filled(2, 1, Room.closet, Passage.wall, false)
  plan.set_edge(Cell(0, 0).edge(:east), :open)
  plan.set_edge(Cell(0, 0).edge(:south), :open)
  plan.set_edge(Cell(1, 0).edge(:south), :open)
  plan
}

fn keep_pillars(_seam: Disagreement<Corner, Bool>) -> Bool { true }

fn main() {
  west = apartment()
  show("One apartment", west)
  show("Turned clockwise", west.transformed(:rotate_clockwise))

  // Two mirror images agree along the line between them, so a disagreement would be a mistake.
  var pair = west.joined(west.transformed(:mirror_left_right), :east, refuse_edge, refuse_corner)
  pair.paste(closet(), Cell(3, 0), use_incoming, keep_pillars)
  show("Joined to its mirror image, with a closet pasted in", pair)

  for edges in outline_loops(pair.region(room => room == :bedroom)) {
    corners = edges.map(edge => "({edge.start().x},{edge.start().y})")
    Console.print("A bedroom has {edges.size} edges: {corners.join(" ")}")
  }
}

fn show(title: Str, plan: Plan) {
  Console.print("{title}:")
  for y in 0..=plan.height {
    var walls = "", rooms = ""
    for x in 0..=plan.width {
      cell = Cell(x, y)
      walls.add(if plan.corner(cell.corner(:north_west)) == true { "O" } else { "+" })
      if plan.edge(cell.edge(:north)) is some(passage) { walls.add(north_symbol(passage)) }
      if plan.edge(cell.edge(:west)) is some(passage) { rooms.add(west_symbol(passage)) }
      if plan.cell(cell) is some(room) { rooms.add(" {room.letter} ") }
    }

    Console.print(walls)
    Console.print(rooms)
  }
}

table north_symbol(passage: Passage) -> Str {
  :wall       => "---"
  :open       => "   "
  :exit_only  => "-^-"
  :entry_only => "-v-"
}

table west_symbol(passage: Passage) -> Str {
  :wall       => "|"
  :open       => " "
  :exit_only  => "<"
  :entry_only => ">"
}
