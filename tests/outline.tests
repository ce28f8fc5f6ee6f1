import random
import wallgrid { Cell, Edge, Side, outline, outline_loops }
import ./samples { Near, cells_by_bits }

// Makes a region of the # signs in rows that are separated by slashes.
fn shape(picture: Str) -> Set<Cell> {
  var region = Set<Cell>()
  for y, row in picture.split('/').list() {
    for x, mark in row.bytes {
      if mark == '#' { region.add(Cell(x, y)) }
    }
  }

  region
}

// Positive if the loop runs clockwise.
fn area(edges: [Edge]) -> Int {
  edges.sum(edge => edge.start().x * (edge.end().y - edge.start().y))
}

fn areas(picture: Str) -> List<Int> {
  outline_loops(shape(picture)).map(edges => area(edges)).sorted()
}

// Gives each cell's four edges, and cancels those that two cells share.
fn uncancelled_edges(region: Set<Cell>) -> Set<Edge> {
  var edges = Set<Edge>()
  for cell in region {
    for side in Side.all {
      if not edges.swap_remove(cell.edge(side).opposite()) { edges.add(cell.edge(side)) }
    }
  }

  edges
}

fn is_traced_correctly(region: Set<Cell>) -> Bool {
  expected = uncancelled_edges(region)
  loops = outline_loops(region)
  [outline(region), loops.flat_map(edges => edges)].all(
    edges => edges.size == expected.size and Set.of(edges) == expected
  ) and loops.all(edges => is_closed(edges))
}

fn is_closed(edges: [Edge]) -> Bool {
  for i, edge in edges {
    if edge.end() != edges[(i + 1) % edges.size].start() { return false }
  }

  not edges.is_empty()
}

test "an L is traced clockwise" {
  [edges] = outline_loops(shape("#./##")) else panic("expected one loop")
  expect edges.map(edge => (edge.start().x, edge.start().y))
    == [(0, 0), (1, 0), (1, 1), (2, 1), (2, 2), (1, 2), (0, 2), (0, 1)]
}

test "an empty region has no outline" {
  expect outline(Set()).is_empty() and outline_loops(Set()).is_empty()
}

test "holes run counterclockwise, and islands in them clockwise" {
  expect areas("###/#.#/###") == [-1, 9]
  expect areas("#####/#...#/#.#.#/#...#/#####") == [-9, 1, 25]
}

test "a loop doesn't cross between cells that only touch at a corner" {
  expect areas("#./.#") == [1, 1] and areas(".#/#.") == [1, 1]

  // The middle is open to the outside through a corner, so it's not a hole.
  expect areas("##./#.#/###") == [7]
}

test "two holes that touch at a corner share a loop" {
  expect areas("####/#.##/##.#/####") == [-2, 16] and areas("####/##.#/#.##/####") == [-2, 16]
}

test "every region of a 4 by 3 board is traced correctly" {
  for bits in 0..1 << 12 {
    expect is_traced_correctly(cells_by_bits(bits, Cell(0, 0), 4, 3))
  }
}

test "cells may come in any order, and more than once" (cells: List<(Near, Near)>) {
  expect is_traced_correctly(Set.of(cells.map(((x, y)) => Cell(x, y))))
}

test "cells at opposite ends of Int's range aren't neighbors" {
  (low, high) = (Int.min_value(), Int.max_value())
  region = Set.of([Cell(low, low), Cell(high, low), Cell(high, high), Cell(high - 1, high)])
  expect outline_loops(region).map(edges => edges.size) == [4, 4, 6]
}

test "a comb with 20,200 edges is traced in one loop" {
  var region = Set<Cell>()
  for x in 0..199 {
    for y in 0..if x % 2 == 0 { 100 } else { 1 } { region.add(Cell(x, y)) }
  }

  expect is_traced_correctly(region)
  expect outline_loops(region).map(edges => edges.size) == [20_200]
}

test "a checkerboard has a loop for each of its 5,000 cells" {
  var region = Set<Cell>()
  for x in 0..100 {
    for y in (x % 2)..100 by 2 { region.add(Cell(x, y)) }
  }

  expect is_traced_correctly(region) and outline_loops(region).size == 5000
}

type Percent = Int where 0 <= it <= 100

test "a large ragged region's loops enclose exactly its cells" (density: Percent, seed: u64) {
  var rng = random.new(seed), cells = List<Cell>()
  for x in -15..15 {
    for y in -15..15 {
      if rng.below(100) < density { cells.push(Cell(x, y)) }
    }
  }

  rng.shuffle(edit cells)
  region = Set.of(cells)
  expect is_traced_correctly(region)
  expect outline_loops(region).sum(edges => area(edges)) == region.size
}
