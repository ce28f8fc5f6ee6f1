// Compares a paste, a join and putting a piece down with drawings, on seams that only partly agree.
import random
import wallgrid { Cell, Side }
import ./drawing { cut_out, disputed, draw, settled, slide }
import ./meeting { listen }
import ./samples { cells_by_bits, mark_corner, mark_edge, speckled }

pub fn pastes_as_drawn(width: Size, height: Size, seed: u64) -> Bool {
  var grid = speckled(width + 3, height + 2, seed)
  patch = speckled(width, height, seed +% 3)
  expected = settled(draw(grid), slide(draw(patch), 2, 1))
  grid.paste(patch, Cell(2, 1), mark_edge, mark_corner)
  draw(grid) == expected
}

pub fn joins_as_drawn(length: Size, depth: Size, side: Side, seed: u64) -> Bool {
  (grid, other) = if side is :east | :west {
    (speckled(2, length, seed), speckled(depth, length, seed +% 3))
  } else {
    (speckled(length, 2, seed), speckled(length, depth, seed +% 3))
  }

  expected = match side {
    :north => settled(slide(draw(grid), 0, depth), draw(other))
    :east => settled(draw(grid), slide(draw(other), 2, 0))
    :south => settled(draw(grid), slide(draw(other), 0, 2))
    :west => settled(slide(draw(grid), depth, 0), draw(other))
  }

  draw(grid.joined(other, side, mark_edge, mark_corner)) == expected
}

// The cells have to be in a square of this length.
fn puts_down_as_drawn(cells: Set<Cell>, length: Size, seed: u64) -> Bool {
  grid = speckled(length + 2, length + 1, seed)
  source = speckled(length, length, seed +% 3)
  laid = slide(cut_out(draw(source), cells), 2, 1)
  (piece, at) = source.lifted(cells)
  put = listen(grid, :put_down(piece, Cell(at.x + 2, at.y + 1)), mark_edge, mark_corner)
  questions = put.edge_questions.size + put.corner_questions.size
  draw(put.grid) == settled(draw(grid), laid) and questions == disputed(draw(grid), laid).size
}

type Length = Int where 0 <= it <= 24

test "a paste settles its seam as a drawing does" (width: Length, height: Length, seed: u64) {
  expect pastes_as_drawn(width, height, seed)
}

test "a join settles its seam as a drawing does" (
  length: Length,
  depth: Length,
  side: Side,
  seed: u64,
) {
  expect joins_as_drawn(length, depth, side, seed)
}

test "every piece of a 3 by 3 grid goes down as its drawing does" {
  for bits in 0..1 << 9 {
    expect puts_down_as_drawn(cells_by_bits(bits, Cell(0, 0), 3, 3), 3, u64(bits))
  }
}

test "a ragged piece goes down as its drawing does" (length: Length, seed: u64) {
  var rng = random.new(seed)
  density = rng.below(101)
  cells = speckled(length, length, seed).cells().filter(_ => rng.below(100) < density)
  expect puts_down_as_drawn(Set.of(cells), length, seed)
}
