import wallgrid { Cell, Grid, OutOfBounds, Passage }
import ./drawing { draw, slide }
import ./samples { numbered, numbered_plan }

test "a crop keeps the walls on its rim" {
  var plan = Grid.filled(3, 3, "floor", Passage.open, 0)
  plan.set_edge(Cell(0, 1).edge(:east), :exit_only)
  room = plan.cropped(Cell(1, 1), 1, 1)
  expect room.edge(Cell(0, 0).edge(:west)) == :entry_only
}

test "every crop of a small grid matches cutting its drawing" {
  grid = numbered(3, 2)
  (x, y, width, height) = (each(-1..5), each(-1..4), each(-2..5), each(-2..4))
  var cut = slide(draw(grid), -x, -y)
  cut.retain((point, _) => 0 <= point.0 <= 2 * width and 0 <= point.1 <= 2 * height)
  if width >= 0 and height >= 0 and cut.size == (2 * width + 1) * (2 * height + 1) {
    expect draw(grid.cropped(Cell(x, y), width, height)) == cut
  } else {
    expect grid.cropped(Cell(x, y), width, height) fails OutOfBounds { width: 3, height: 2 }
  }
}

test "a crop that's far away or huge is refused" {
  far = each(Int.min_value(), Int.max_value())
  expect numbered(3, 2).cropped(Cell(far, far), 1, 1) fails OutOfBounds { .. }
  expect numbered(3, 2).cropped(Cell(0, 0), 1 << 56, 1 << 56) fails OutOfBounds { .. }
}

test "a selection that's dragged backward is out of bounds" {
  (width, height) = each((-2, -2), (-1, 2), (2, -1), (-1, 0))
  expect numbered_plan(5, 5).cropped(Cell(3, 3), width, height) fails OutOfBounds {
    width: 5,
    height: 5,
  }
}

test "a width at either end of Int's range is out of bounds" {
  (least, greatest) = (Int.min_value(), Int.max_value())
  (x, width) = each((0, least), (0, greatest), (greatest, least))
  expect numbered_plan(5, 5).cropped(Cell(x, 0), width, 1) fails OutOfBounds { width: 5, height: 5 }
}

test "a crop may end at the far corner, or be just that corner" {
  room = numbered_plan(5, 5).cropped(Cell(3, 3), 2, 2)
  expect room.cell(Cell(0, 0)) == 33 and room.cell(Cell(1, 1)) == 44
  expect numbered_plan(5, 5).cropped(Cell(5, 5), 0, 0).corners().size == 1
}
