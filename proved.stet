// Laws that span several calls. They're only here for their proofs, and users can't import them.
//
// This is where each rule of NOTES.md is proved. A file in laws/ has laws, and a function's name
// stands for the claims at its top, in src/. README.md says where the proofs stop.
//
//  1. Neighbors agree                  laws/neighbors.stet
//  2. One change changes nothing else  set_cell, set_edge, set_corner, laws/editing.stet
//  3. Everything stays aligned         cropped, transformed, paste, joined, laws/transforms.stet
//  4. Turns restore everything         laws/transforms.stet
//  5. The user settles a seam          paste, joined, joined_at, put_down, laws/seams.stet
//  6. An outline is exact              outline, outline_loops, laws/outlines.stet
//  7. Only the piece is put down       put_down
//  8. Pieces behave as grids do        laws/pieces.stet
//  9. Picking out is exact             reachable
// 10. The two joins agree              laws/joins.stet
// 11. A join at an offset is exact     joined_at, a_grid_survives_a_join_at in laws/seams.stet
// 12. A crop never panics              cropped, laws/no_panics.stet
// 13. Edge types keep the laws         each importer's release, by src/edge_laws.stet
//
// The scripts in test/ try rules 13 and 14. That rules are asked the same questions, in 8 and 10,
// is only tested too.

import ./wallgrid {
  Cell, Corner, Disagreement, Edge, EdgeValue, Filler, Flow, Grid, OutOfBounds, Passage, Piece,
  Side, Transform, a_full_rectangle_is_its_crop, edge_value_laws, keep_existing,
  matches_from_both_sides, outline, outline_loops, refuse_corner, refuse_edge,
  same_values_same_grid, there_is_one_way_to_lift, turning_a_lift_gives_a_lift,
}

part laws/neighbors
part laws/editing
part laws/transforms
part laws/seams
part laws/outlines
part laws/pieces
part laws/joins
part laws/no_panics
part laws/floats
