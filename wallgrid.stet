// A grid of square cells that stores separate types on its cells, edges and corners, for floor
// plans, mazes and flow simulations.

pub module

import type_parts { Optional }
import ./src/plane { Plane, same_values_same_plane }

part src/positions, src/edge_values, src/grid, src/crop, src/transform, src/seam, src/paste
