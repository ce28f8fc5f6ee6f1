// Pasting one grid over part of another.

part of wallgrid

// Copies `patch` into this grid, with its north-west cell at `at`. Everything inside the patch's
// rim is overwritten. The rim is the seam: a rule is called once for each edge or corner there on
// which the grids differ, and returns what stays. It sees an edge looking into the patch, or east
// or south if the patch has no width or no height. If the call fails, nothing has changed.
pub fn Grid.paste<C: Owned + Copy, E: EdgeValue + Equal, K: Owned + Copy + Equal, F>(
  edit self,
  patch: Grid<C, E, K>,
  at: Cell,
  edge_rule: fn(Disagreement<Edge, E>) -> E fails F,
  corner_rule: fn(Disagreement<Corner, K>) -> K fails F,
) fails OutOfBounds | F {
  spec fits = 0 <= at.x
    and at.x + patch.width <= old @width
    and 0 <= at.y
    and at.y + patch.height <= old @height

  claim never panics
  claim if not fits { fails } else if F is nothing { succeeds }
  claim if fits and fails {
    (any edge: Edge {
      patch.is_entered_by(at, edge)
        and (old self).edge_refusal(patch, at, edge, edge_rule) is not none
    })
      or any corner: Corner {
        patch.has_rim_corner(at, corner)
          and (old self).corner_refusal(patch, at, corner, corner_rule) is not none
      }
  }

  claim if fails { identical(self, old self) }
  claim @width == old @width and @height == old @height
  claim if succeeds {
    every cell: Cell { @is_pasted_cell(old self, patch, at, cell) }
  }

  claim if succeeds {
    every edge: Edge {
      patch.has_rim_edge(at, edge) or @is_pasted_edge(old self, patch, at, edge)
    }
  }

  claim if succeeds {
    every corner: Corner {
      patch.has_rim_corner(at, corner) or @is_pasted_corner(old self, patch, at, corner)
    }
  }

  claim if succeeds {
    every edge: Edge {
      if patch.is_entered_by(at, edge) {
        (old self).settles_edge(patch, at, edge, @edge(edge), edge_rule)
      }
    }
  }

  claim if succeeds {
    every corner: Corner {
      if patch.has_rim_corner(at, corner) {
        (old self).settles_corner(patch, at, corner, @corner(corner), corner_rule)
      }
    }
  }

  if not @has_room(at, patch.width, patch.height) { fail @out_of_bounds() }

  // A rule may fail, so the whole seam is settled before anything is written.
  seam = @settle(patch, at, patch.rim_edges(at), patch.rim_corners(at), edge_rule, corner_rule)
  @overwrite(patch, at)
  prove every (edge, _) in seam.edges { @has_edge(edge) }
  @stitch(seam, Cell(0, 0))
}
