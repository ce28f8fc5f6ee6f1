// A grid of square cells that stores separate types on its cells, edges and corners, for floor
// plans, mazes and flow simulations.

pub module

import type_parts { Optional }
import ./src/edge_laws
import ./src/plane { Plane, same_values_same_plane }

part src/positions
part src/edge_values
part src/grid
part src/listing
part src/placing
part src/crop
part src/transform
part src/overwrite
part src/seam
part src/paste
part src/join
part src/join_at
part src/outline
part src/reach
part src/piece
part src/put_down
part src/lemmas
part src/piece_lemmas
part src/piece_laws
