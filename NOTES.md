# Notes

## Open questions about the spec
None.

## Rules that must always hold
1. Neighboring cells see the same edge, with a directed value reversed for the opposite side, and the cells around a corner see the same corner.
2. Changing one cell, edge or corner changes nothing else.
3. A cell keeps its own edges and corners when the grid is cropped, rotated, mirrored, pasted or joined, and a one-way door still leads into the same room.
4. Four quarter turns, or two identical mirrorings, restore everything.
5. Where two grids disagree along a seam, I decide what stays. A paste that's refused changes nothing.
6. A region's outline has exactly the edges with the region on one side only, each of them once.
7. Putting a piece down changes nothing but its own cells and their edges and corners, and the seam is mine to settle. After a failure, the grid is unchanged.
8. Lifting cells and then turning the piece gives the same piece as turning the grid and then lifting those cells. A piece that's a full rectangle goes down exactly as its crop is pasted.
9. Picking out gives every cell that can be reached, and no other.
10. With equally long sides and an offset of 0, a join at an offset gives what the plain join gives, and my rules are asked the same questions.
11. After a join at an offset, each cell of the two grids is in the result once, where the offset puts it, and every other cell is spare.
12. No position or size makes a crop end my program. It gives exactly its rectangle, or fails as out of bounds.
13. An edge type that breaks a law doesn't get into my release, wherever it comes from.
14. What README.md promises to a program that imports the package is true in such a program, and its examples work as shown.

## Other rules
- "Square" means the cells, so a grid may be any rectangle.
- The grid's border is part of a seam, so a patch or a piece can't knock out an outer wall without a rule being asked.
- A patch with no width or no height is seen looking east or south. Pasting one and then mirroring can therefore differ from mirroring and then pasting.
- A loop never crosses between cells that only touch at a corner. If other cells connect them, they may still be on one loop, which then passes that corner twice.
- A grid may have no width or no height. It's then a line of edges and corners, and can be cropped out, pasted and joined like any other.
- An edge on the border can be read and set from the cell just outside the grid too. That's how a paste names it to a rule, or in a `Conflict`, when it looks into the patch from there, as in "the south edge of cell (0, -1)".
- Joining on the north or west, or at a negative offset, moves the existing cells, since a grid starts at (0, 0). A rule is still told positions in the existing grid.
- In a join at an offset, a grid with no width or no height keeps its line of edges and corners, even between spare cells, and the result is large enough to hold it.
- If the sides of a join at an offset don't touch, its `OutOfBounds` has the existing grid's size.
- Values on a seam are compared with `==`, and the existing one stays if they're equal. So 0.0 agrees with -0.0, and two NaNs don't agree. An optional is the way to say "no data".
- Rules are asked about all of a seam's edges before its corners, and the first failure ends the call.
- A hole that reaches the outside, or another hole, only through a corner shares a loop with it.
- Numbers aren't edge values by themselves, since a cost is the same from both sides and a flow isn't.
- Picking out only asks its test about an edge that leads to a cell of the grid that hasn't been reached yet. If the test fails, so does the call.
- Where a piece lay is returned beside it and isn't part of it, so turning a piece doesn't change that position.
- A full rectangle's rules are asked in the same order as its crop's, so the same refusal ends both calls.
- An empty piece has no corner, so it changes nothing, whereas a crop with no width and no height has one to settle.
