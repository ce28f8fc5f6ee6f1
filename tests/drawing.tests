// A plain model of a grid: marks on a sheet of paper. The cell (x, y) is drawn at (2x + 1, 2y + 1),
// with its edges and corners on the points around it. An arrow is drawn the way that it points on
// the sheet, so nothing here knows about sides or reversal.
import wallgrid { Cell, Corner, Edge, Side }
import ./samples { Arrow, Sample, SamplePiece }

pub type Mark = cell(Int) | arrow(Int, (Int, Int)) | corner(Text)
pub type Drawing = Map<(Int, Int), Mark>

pub fn draw(grid: Sample) -> Drawing {
  draw_by(grid.width, grid.height, at => grid.cell(at), at => grid.edge(at), at => grid.corner(at))
}

pub fn draw_piece(piece: SamplePiece) -> Drawing {
  draw_by(
    piece.width,
    piece.height,
    at => piece.cell(at),
    at => piece.edge(at),
    at => piece.corner(at),
  )
}

fn draw_by(
  width: Size,
  height: Size,
  cell_at: fn(Cell) -> Int?,
  edge_at: fn(Edge) -> Arrow?,
  corner_at: fn(Corner) -> Text?,
) -> Drawing {
  var drawing = Drawing()
  for x in -2..width + 2 {
    for y in -2..height + 2 {
      if cell_at(Cell(x, y)) is some(value) { drawing[(2 * x + 1, 2 * y + 1)] = :cell(value) }
      if corner_at(Corner(x, y)) is some(value) { drawing[(2 * x, 2 * y)] = :corner(value) }
      draw_edges(edit drawing, Cell(x, y), edge_at)
    }
  }

  drawing
}

// Each edge is drawn from both of its cells, which have to agree.
fn draw_edges(edit drawing: Drawing, cell: Cell, edge_at: fn(Edge) -> Arrow?) {
  for (side, dx, dy) in [
    (Side.north, 0, -1),
    (Side.east, 1, 0),
    (Side.south, 0, 1),
    (Side.west, -1, 0),
  ] {
    arrow = edge_at(cell.edge(side)) else continue
    out = if arrow.points_out { 1 } else { -1 }
    right = if arrow.points_right { 1 } else { -1 }
    mark = Mark.arrow(arrow.id, (out * dx - right * dy, out * dy + right * dx))
    point = (2 * cell.x + 1 + dx, 2 * cell.y + 1 + dy)
    if drawing.get(point) is some(drawn) and drawn != mark {
      panic("neighbors disagree at {point}")
    }

    drawing[point] = mark
  }
}

// Keeps the marks on these cells, and on the eight points around each.
pub fn cut_out(drawing: Drawing, cells: Set<Cell>) -> Drawing {
  var kept = Drawing()
  for cell in cells {
    for x in 2 * cell.x..=2 * cell.x + 2 {
      for y in 2 * cell.y..=2 * cell.y + 2 { kept[(x, y)] = drawing[(x, y)] }
    }
  }

  kept
}

// Keeps the marks that have others on all eight points around them. The rest are the drawing's rim.
pub fn inside(drawing: Drawing) -> Drawing {
  var kept = copy drawing
  kept.retain((point, _) => is_inside(drawing, point))
  kept
}

fn is_inside(drawing: Drawing, point: (Int, Int)) -> Bool {
  every dx in -1..=1, dy in -1..=1 { drawing.has((point.0 + dx, point.1 + dy)) }
}

// Lays one drawing on another.
pub fn overlaid(below: Drawing, above: Drawing) -> Drawing {
  var both = copy below
  for point, mark in above { both[point] = mark }
  both
}

// The points on the rim of `incoming` where `existing` has a different mark.
pub fn disputed(existing: Drawing, incoming: Drawing) -> List<(Int, Int)> {
  incoming.keys().filter(
    point => existing.has(point)
      and existing[point] != incoming[point]
      and not is_inside(incoming, point)
  )
}

// Lays `incoming` on `existing`, and settles those points as `mark_edge` and `mark_corner` would.
pub fn settled(existing: Drawing, incoming: Drawing) -> Drawing {
  var both = overlaid(existing, incoming)
  for point in disputed(existing, incoming) {
    both[point] = match (existing[point], incoming[point]) {
      (:arrow(_, _), :arrow(_, way)) => :arrow(2, way)
      (:corner(ours), :corner(theirs)) => :corner(ours + theirs)
      else => panic("a rim has only edges and corners")
    }
  }

  both
}

// Moves the marks by whole cells.
pub fn slide(drawing: Drawing, dx: Int, dy: Int) -> Drawing {
  Map.of_pairs(drawing.map((point, mark) => ((point.0 + 2 * dx, point.1 + 2 * dy), mark)))
}

// Moves each mark and arrow by a linear map, and slides the result back to the sheet's origin.
pub fn turn(drawing: Drawing, move: fn(Int, Int) -> (Int, Int)) -> Drawing {
  points = drawing.map((point, _) => move(point.0, point.1))
  left = points.map(point => point.0).min() else panic("every grid has a corner")
  top = points.map(point => point.1).min() else panic("every grid has a corner")
  var turned = Drawing()
  for point, mark in drawing {
    (x, y) = move(point.0, point.1)
    turned[(x - left, y - top)] = if mark is :arrow(id, (dx, dy)) {
      :arrow(id, move(dx, dy))
    } else {
      mark
    }
  }

  turned
}
