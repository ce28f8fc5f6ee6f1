// Makes any of the four calls that settle a seam, and records what its rules are asked.
import wallgrid { Cell, Corner, Disagreement, Edge, EdgeValue, Filler, Grid, Piece, Side }

// A call, with its arguments apart from the rules.
pub type Call<C: Owned + Copy, E: EdgeValue, K: Owned + Copy> =
  | paste(Grid<C, E, K>, Cell)
  | put_down(Piece<C, E, K>, Cell)
  | join(Grid<C, E, K>, Side)
  | join_at(Grid<C, E, K>, Side, Int, Filler<C, E, K>)

// Returns the grid that the call makes or leaves.
pub fn meet<C: Owned + Copy, E: EdgeValue + Equal, K: Owned + Copy + Equal, F>(
  take grid: Grid<C, E, K>,
  call: Call<C, E, K>,
  edge_rule: fn(Disagreement<Edge, E>) -> E fails F,
  corner_rule: fn(Disagreement<Corner, K>) -> K fails F,
) -> Grid<C, E, K> {
  match call {
    :paste(patch, at) => grid.paste(patch, at, edge_rule, corner_rule)
    :put_down(piece, at) => grid.put_down(piece, at, edge_rule, corner_rule)
    :join(other, side) => grid = grid.joined(other, side, edge_rule, corner_rule)
    :join_at(other, side, offset, filler) =>
      grid = grid.joined_at(other, side, offset, filler, edge_rule, corner_rule)
  }

  grid
}

// That grid, and what each rule was asked, in order.
pub data Outcome<C: Owned + Copy, E: EdgeValue, K: Owned + Copy> {
  grid: Grid<C, E, K>,
  edge_questions: List<Disagreement<Edge, E>>,
  corner_questions: List<Disagreement<Corner, K>>,
}

pub fn Outcome.asked_edges(self) -> List<Edge> { @edge_questions.map(seam => seam.at) }

pub fn Outcome.asked_corners(self) -> List<Corner> { @corner_questions.map(seam => seam.at) }

pub fn listen<C: Owned + Copy, E: EdgeValue + Equal, K: Owned + Copy + Equal, F>(
  grid: Grid<C, E, K>,
  call: Call<C, E, K>,
  edge_rule: fn(Disagreement<Edge, E>) -> E fails F,
  corner_rule: fn(Disagreement<Corner, K>) -> K fails F,
) -> Outcome<C, E, K> {
  var edge_questions = List<Disagreement<Edge, E>>()
  var corner_questions = List<Disagreement<Corner, K>>()
  met = meet(
    grid,
    call,
    seam => {
      edge_questions.push(seam)
      edge_rule(seam)
    },
    seam => {
      corner_questions.push(seam)
      corner_rule(seam)
    },
  )

  Outcome { grid: met, edge_questions, corner_questions }
}
