# Notes

## Open questions about the spec
- **Does "a square grid" mean square cells, or equal sides?** It's taken to mean square cells, so a grid may be any rectangle. Cropping and joining would be of little use otherwise.
- **Is the grid's own border part of a paste's seam?** It's taken to be. The seam is the whole rim of the pasted grid, so a patch can't knock out an outer wall without the caller being asked. The alternative is for the patch to win there, since no existing cell lies beyond.
- **From which side does a rule see a patch with no width or no height?** Such a patch is a line, with the existing grid on both sides. It's taken to be seen looking east or south, as in `filled`, so an `:exit_only` that the rule returns leads east or south. Pasting a line and then mirroring can therefore differ from mirroring and then pasting. The alternative is to refuse such patches.
- **Do cells that only touch at a corner share an outline?** They're taken not to, so a loop never crosses from one to the other there. If other cells connect them, they may still be on one loop, which then passes that corner twice. The alternative is to cross there, which would put two such cells on one loop even with nothing else around.
- **Do two NaNs on a seam agree?** They're taken not to, as with `==`. So if a field uses NaN for "no data", `refuse_edge` won't accept even its own crop back when there's one on the rim. The alternative is for identical values to agree too.

## Rules that must always hold
1. Neighboring cells see the same edge, with a directed value reversed for the opposite side, and the cells around a corner see the same corner.
2. Changing one cell, edge or corner changes nothing else.
3. A cell keeps its own edges and corners when the grid is cropped, rotated, mirrored, pasted or joined, and a one-way door still leads into the same room.
4. Four quarter turns, or two identical mirrorings, restore everything.
5. Where two grids disagree along a seam, I decide what stays. A paste that's refused changes nothing.
6. A region's outline has exactly the edges with the region on one side only, each of them once.

## Other rules
- A grid may have no width or no height. It's then a line of edges and corners, and can be cropped out, pasted and joined like any other.
- An edge on the border can be read and set from the cell just outside the grid too. That's how a paste names it to a rule, or in a `Conflict`, when it looks into the patch from there, as in "the south edge of cell (0, -1)".
- A transform moves the values on cells and corners, but doesn't change them. A caller turns one that has a direction by `Side.transformed`.
- Joining on the north or west moves the existing cells, since a grid starts at (0, 0). A rule is still told positions in the existing grid.
- Values on a seam are compared with `==`, and the existing one stays if they're equal. So 0.0 agrees with -0.0.
- Rules are asked about all of a seam's edges before its corners, and the first failure ends the call.
- A hole that reaches the outside, or another hole, only through a corner shares a loop with it.
- Numbers aren't edge values by themselves, since a cost is the same from both sides and a flow isn't.
