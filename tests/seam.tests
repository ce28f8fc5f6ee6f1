// The rules of a seam that `paste`, `joined`, `joined_at` and `put_down` have in common.
import wallgrid {
  Cell, Conflict, Corner, EdgeValue, Filler, Flow, Grid, Side, refuse_corner, refuse_edge,
}
import ./meeting { Call, meet }
import ./samples { Sample, numbered }

type Way = paste | put_down | join(Side) | join_at(Side)

fn each_way() -> Way {
  each(:paste, :put_down, :join(each(Side.all)), :join_at(each(Side.all)))
}

// The call that brings `incoming` to a grid of its own size, along one side or around the whole
// rim.
fn Way.call<C: Owned + Copy, E: EdgeValue, K: Owned + Copy>(
  self,
  incoming: Grid<C, E, K>,
) -> Call<C, E, K> {
  match self {
    :paste => :paste(incoming, Cell(0, 0))
    :put_down => {
      (piece, at) = incoming.lifted(Set.of(incoming.cells()))
      :put_down(piece, at)
    }
    :join(side) => :join(incoming, side)
    :join_at(side) => :join_at(incoming, side, 0, first_values(incoming))
  }
}

fn first_values<C: Owned + Copy, E: EdgeValue, K: Owned + Copy>(
  grid: Grid<C, E, K>,
) -> Filler<C, E, K> {
  Filler {
    cell: grid.cell(Cell(0, 0)) else panic("the grid has no cells"),
    edge: grid.edge(Cell(0, 0).edge(:east)) else panic("the grid has no cells"),
    corner: grid.corner(Corner(0, 0)) else panic("every grid has a corner"),
  }
}

type Question = edge | corner
type Refused {}

// `listen` keeps each rule's questions apart, since two closures can't edit one list. To see the
// order between them, the rules go through a port, which records their calls.
port Referee {
  allows(question: Question) -> Bool
}

// Refuses once it has allowed this many.
type Impatient { patience: Int }

Impatient is Referee {
  fn allows(edit self, _question: Question) -> Bool {
    @patience -= 1
    @patience >= 0
  }
}

fn meet_with_referee(way: Way) -> Sample {
  meet(
    numbered(3, 3),
    way.call(numbered(3, 3, series: 2)),
    seam => if Referee.allows(:edge) { seam.incoming } else { fail Refused {} },
    seam => if Referee.allows(:corner) { seam.incoming } else { fail Refused {} },
  )
}

test "rules are asked about all the edges before any corner, until one of them fails" {
  way = each_way()
  (edges, corners) = if way is :join(_) | :join_at(_) { (3, 4) } else { (12, 12) }
  all = List.filled(edges, Question.edge) + List.filled(corners, Question.corner)
  patience = each(0..=all.size)
  with Referee = Impatient { patience } {
    if patience < all.size {
      expect meet_with_referee(way) fails Refused {}
    } else {
      expect meet_with_referee(way) succeeds
    }

    expect Referee.allows.calls.map(each => each.args.question) == all.first_items(patience + 1)
  }
}

test "where both an edge and a corner are refused, the conflict is the edge's" {
  expect meet(
    numbered(2, 2),
    each_way().call(numbered(2, 2, series: 2)),
    refuse_edge,
    refuse_corner,
  ) fails Conflict.edge(_)
}

type Field = Grid<Int, Flow, F64>

// One cell, whose edges and corners all have this value.
fn field(value: F64) -> Field { Grid.filled(1, 1, 0, Flow { outward: value }, value) }

// How many edges and corners have exactly these bits, which `==` can't tell.
fn count_bits(grid: Field, value: F64) -> (Int, Int) {
  (
    grid.edges().count(edge => grid.edge(edge)?.outward.bits() == value.bits()),
    grid.corners().count(corner => grid.corner(corner)?.bits() == value.bits()),
  )
}

test "0.0 agrees with -0.0, and the existing one stays" {
  zero = each(0.0, -0.0)
  met = meet(field(zero), each_way().call(field(-zero)), refuse_edge, refuse_corner)
  expect count_bits(met, zero) == (4, 4)
}

test "a NaN disagrees even with itself" {
  way = each_way()
  met = meet(field(0.0 / 0.0), way.call(field(0.0 / 0.0)), _ => Flow { outward: 1.0 }, _ => 1.0)
  (edges, corners) = if way is :join(_) | :join_at(_) { (1, 2) } else { (4, 4) }
  expect met.edges().count(edge => met.edge(edge)?.outward.abs() == 1.0) == edges
  expect met.corners().count(corner => met.corner(corner) == 1.0) == corners
}

test "two optionals that both say \"no data\" agree" {
  blank = Grid<Int, Flow?, F64?>.filled(1, 1, 0, none, none)
  expect meet(blank, each_way().call(blank), refuse_edge, refuse_corner) succeeds
}
