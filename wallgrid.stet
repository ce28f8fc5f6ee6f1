// A grid of square cells that stores separate types on its cells, edges and corners, for floor
// plans, mazes and flow simulations.

pub module

import type_parts { Optional }
import ./src/edge_laws
import ./src/plane { Plane, same_values_same_plane }

part src/positions
part src/edge_values
part src/grid
part src/listing
part src/placing
part src/crop
part src/transform
part src/overwrite
part src/seam
part src/rim
part src/paste
part src/layout
part src/join
part src/join_at
part src/outline
part src/reach
part src/piece
part src/put_down
part src/old_names

// Only proofs use these, so none of them is compiled.
part src/lemmas/grid
part src/lemmas/seam
part src/lemmas/outline
part src/lemmas/reach
part src/lemmas/lifting
part src/lemmas/turning
part src/lemmas/put_down
