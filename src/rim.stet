// Listing the rim of a patch or a piece, which is the seam when it's pasted or put down.
//
// Rules are asked in the order of these lists, and mustn't be able to tell a piece that's a full
// rectangle from a patch. So both keep this order:
// - Edges go side by side in `edge_order`, and corners in `corner_order`. An edge belongs to the
//   side that it faces, looking out, and so do the corners at its ends.
// - Within a side, edges go row by row, and an edge's west or north end comes before its other one.
// - What belongs to two sides is listed with the first.

part of wallgrid

const edge_order = [Side.north, Side.west, Side.south, Side.east]
const corner_order = [Side.north, Side.east, Side.south, Side.west]

// The edges around this grid when it's placed at `at`, each once and looking in.
fn Grid.rim_edges(self, at: Cell) -> List<Edge> {
  claim every edge in result { @is_entered_by(at, edge) }
  claim every edge: Edge {
    if @is_entered_by(at, edge) { result.has(edge) }
  }

  claim has_no_repeats(result)

  var edges = List<Edge>()
  edges.reserve(2 * (@width + @height))
  for done, side in edge_order {
    invariant has_no_repeats(edges)
    invariant every edge: Edge {
      edges.has(edge)
        == (@has_border_edge(edge.side, edge)
          and not @repeats_a_side(edge.side)
          and edge_order[..done].has(edge.side))
    }

    if not @repeats_a_side(side) { edges += @border(side) }
  }

  rim = edges.map(edge => edge.opposite().shifted(at.x, at.y))

  prove every edge: Edge {
    if @is_entered_by(at, edge) { rim.has(edge) }
  } by {
    spec outward = Cell(edge.cell.x - at.x + edge.side.dx, edge.cell.y - at.y + edge.side.dy)
      .edge(edge.side.opposite())
    prove @has_border_edge(outward.side, outward)
    prove edges.has(outward)
  }

  rim
}

// With no height, the south side is the north side over again, and with no width the east is the
// west. Leaving those out is why such a line is seen looking south or east.
fn Grid.repeats_a_side(self, side: Side) -> Bool {
  (side == :south and @height == 0) or (side == :east and @width == 0)
}

// The edges around this piece when it's placed at `at`, each once and looking in.
fn Piece.rim_edges(self, at: Cell) -> List<Edge> {
  claim every edge in result { @is_entered_by(at, edge) }
  claim every edge: Edge {
    if @is_entered_by(at, edge) { result.has(edge) }
  }

  claim has_no_repeats(result)

  // The cells come row by row, so their outline does too.
  cells = @cells()
  around = outline(cells)
  var edges = List<Edge>()
  edges.reserve(around.size)
  for done, side in edge_order {
    invariant has_no_repeats(edges)
    invariant every edge: Edge {
      edges.has(edge) == (around.has(edge) and edge_order[..done].has(edge.side))
    }

    edges += around.filter(edge => edge.side == side)
  }

  prove every edge: Edge {
    edges.has(edge) == (@has_cell(edge.cell) and @cells_along(Cell(0, 0), edge) == 1)
  } by {
    prove edges.has(edge) == is_on_outline(cells, edge)
    prove if @has_cell(edge.cell) {
      is_on_outline(cells, edge) == not cells.has(edge.opposite().cell)
    }
  }

  rim = edges.map(edge => edge.opposite().shifted(at.x, at.y))

  prove every edge: Edge {
    if @is_entered_by(at, edge) { rim.has(edge) }
  } by {
    spec outward = Cell(edge.cell.x - at.x + edge.side.dx, edge.cell.y - at.y + edge.side.dy)
      .edge(edge.side.opposite())
    prove edges.has(outward)
  }

  rim
}

// The corners around this grid when it's placed at `at`, each once.
fn Grid.rim_corners(self, at: Cell) -> List<Corner> {
  claim every corner: Corner { result.has(corner) == @has_rim_corner(at, corner) }
  claim result.all_distinct(corner => corner)

  var corners = Set<Corner>()
  for done, side in corner_order {
    invariant every corner: Corner {
      corners.has(corner) == any i in 0..done { @has_border_corner(corner_order[i], corner) }
    }

    corners.extend(@border_corners(side))
  }

  rim = corners.map(corner => corner.shifted(at.x, at.y))

  prove every corner: Corner {
    if @has_rim_corner(at, corner) { rim.has(corner) }
  } by {
    prove corners.has(Corner(corner.x - at.x, corner.y - at.y))
  }

  rim
}

// The corners around a piece, each once, given its `rim_edges`.
fn corners_along(edges: [Edge]) -> List<Corner> {
  claim every corner: Corner {
    result.has(corner) == any edge in edges { is_end_of(edge, corner) }
  }

  claim result.all_distinct(corner => corner)

  var corners = Set<Corner>()
  for done, side in corner_order {
    invariant every corner in corners {
      any edge in edges { is_end_of(edge, corner) }
    }

    invariant every edge in edges {
      every corner: Corner {
        if is_end_of(edge, corner) and corner_order[..done].has(edge.side.opposite()) {
          corners.has(corner)
        }
      }
    }

    // The edges look in, so those on this side face away from it.
    inward = side.opposite()
    spec before = corners
    for seen, edge in edges {
      invariant every corner in before { corners.has(corner) }
      invariant every i in 0..seen {
        every corner: Corner {
          if edges[i].side == inward and is_end_of(edges[i], corner) { corners.has(corner) }
        }
      }

      if edge.side == inward { corners.extend(edge.ends_from_north_west()) }
    }
  }

  corners.into_list()
}

// An edge runs clockwise around its cell, so on the south and west it starts at the later end.
fn Edge.ends_from_north_west(self) -> [Corner; 2] {
  if @side is :north | :east { [@start(), @end()] } else { [@end(), @start()] }
}

// The rest of this file is the terms that the claims about rims use.

// These two say whether a position is on this grid's rim, when it's placed at `at`.

pub spec fn Grid.has_rim_edge(self, at: Cell, edge: Edge) -> Bool {
  middle = edge.midpoint().relative_to(at)
  is_on_rim(middle.x, middle.y, 2 * @width, 2 * @height)
}

pub spec fn Grid.has_rim_corner(self, at: Cell, corner: Corner) -> Bool {
  is_on_rim(corner.x - at.x, corner.y - at.y, @width, @height)
}

// Whether the edge is on the rim, and is named from the side that a rule sees it from.
pub spec fn Grid.is_entered_by(self, at: Cell, edge: Edge) -> Bool {
  is_inside = 0 <= edge.cell.x - at.x < @width and 0 <= edge.cell.y - at.y < @height
  is_line = @width == 0 or @height == 0
  @has_rim_edge(at, edge) and if is_line { edge.side is :east | :south } else { not is_inside }
}

spec fn is_on_rim(x: Int, y: Int, width: Int, height: Int) -> Bool {
  0 <= x <= width and 0 <= y <= height and not (0 < x < width and 0 < y < height)
}

// These two are about a position in the grid on which the piece is placed at `at`.

// Whether the edge leads from a cell that isn't the piece's into one that is.
pub spec fn Piece.is_entered_by(self, at: Cell, edge: Edge) -> Bool {
  (x, y) = (edge.cell.x - at.x, edge.cell.y - at.y)
  not @covers(x, y) and @covers(x + edge.side.dx, y + edge.side.dy)
}

pub spec fn Piece.has_seam_corner(self, at: Cell, corner: Corner) -> Bool {
  0 < @cells_around(at, corner) < 4
}
