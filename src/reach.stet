// Picking out the cells that can be reached from one of them.

part of wallgrid

// Returns `start` and every cell that can be reached from it, by steps to a neighbor in the grid.
// `can_cross` is given an edge's value as it's seen from the cell being left.
pub fn Grid.reachable<C: Owned + Copy, E: EdgeValue, K: Owned + Copy, F>(
  self,
  start: Cell,
  can_cross: fn(E) -> Bool fails F,
) -> Set<Cell> fails OutOfBounds | F {
  claim never panics
  claim terminates
  claim if not @has_cell(start) { fails } else if F is nothing { succeeds }

  // No step leads out of the result, so it has every cell that can be reached.
  claim if succeeds { result.has(start) and @is_shut_in(result, can_cross) }

  // It's the least such set, so it has no other cell.
  claim if succeeds {
    every room: Set<Cell> {
      if room.has(start) and @is_shut_in(room, can_cross) {
        every cell in result { room.has(cell) }
      }
    }
  }

  claim if succeeds {
    every cell in result { @has_cell(cell) }
  }

  if not @has_cell(start) { fail @out_of_bounds() }

  var reached = Set.of([start]), pending: List<Cell> = [start]
  while pending.pop() is some(cell) {
    invariant reached.has(start)
    invariant every known in reached { @has_cell(known) }
    invariant every known in pending { reached.has(known) }
    invariant every known: Cell, side: Side {
      if reached.has(known) and not pending.has(known) {
        not @leads_out(reached, known, side, can_cross)
      }
    }

    invariant every room: Set<Cell> {
      if room.has(start) and @is_shut_in(room, can_cross) {
        every known in reached { room.has(known) }
      }
    }

    decreases @width * @height - reached.size + pending.size

    spec before = reached
    spec waiting = pending
    for done, side in Side.all {
      invariant reached.has(start) and reached.has(cell)
      invariant reached.size - pending.size == before.size - waiting.size
      invariant every known in reached { @has_cell(known) }
      invariant every known in pending { reached.has(known) }
      invariant every known: Cell, way: Side {
        if reached.has(known) and not pending.has(known) and (known != cell or Int(way) < done) {
          not @leads_out(reached, known, way, can_cross)
        }
      }

      invariant every room: Set<Cell> {
        if room.has(start) and @is_shut_in(room, can_cross) {
          every known in reached { room.has(known) }
        }
      }

      next = cell.neighbor(side)
      if @has_cell(next) and not reached.has(next) and can_cross(@edge_at(cell.edge(side))) {
        reached.add(next)
        pending.push(next)
      }
    }

    proof no_more_than_all_cells(reached, @width, @height)
  }

  reached
}

// Whether no step leads out of these cells.
pub spec fn Grid.is_shut_in<C: Owned + Copy, E: EdgeValue, K: Owned + Copy, F>(
  self,
  room: Set<Cell>,
  can_cross: fn(E) -> Bool fails F,
) -> Bool {
  every cell: Cell, side: Side { not @leads_out(room, cell, side, can_cross) }
}

// Whether one can step through this side of a cell in the room, to a cell of the grid that isn't.
pub spec fn Grid.leads_out<C: Owned + Copy, E: EdgeValue, K: Owned + Copy, F>(
  self,
  room: Set<Cell>,
  cell: Cell,
  side: Side,
  can_cross: fn(E) -> Bool fails F,
) -> Bool {
  if not room.has(cell) or not @has_cell(cell) { return false }
  next = Cell(cell.x + side.dx, cell.y + side.dy)
  if not @has_cell(next) or room.has(next) { return false }
  value = @edge(cell.edge(side)) else return false
  can_cross(value) catch _ { false }
}
