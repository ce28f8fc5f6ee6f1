# Notes

## Rules that must always hold
1. Neighboring cells see the same edge, with a directed value reversed for the opposite side, and the cells around a corner see the same corner.
2. Changing one cell, edge or corner changes nothing else.
3. A cell keeps its own edges and corners when the grid is cropped, rotated, mirrored, pasted or joined, and a one-way door still leads into the same room.
4. Four quarter turns, or two identical mirrorings, restore everything.
5. Where two grids, or a grid and a piece, disagree along a seam, I decide what stays. A call that fails changes nothing.
6. A region's outline has exactly the edges with the region on one side only, each of them once.
7. Putting a piece down changes nothing but its own cells and their edges and corners.
8. Lifting cells and then turning the piece gives the same piece as turning the grid and then lifting those cells. A piece that's a full rectangle goes down exactly as its crop is pasted, and my rules are asked the same questions in the same order.
9. Picking out gives every cell that can be reached, and no other.
10. With equally long sides and an offset of 0, a join at an offset gives what the plain join gives, and my rules are asked the same questions.
11. After a join at an offset, each cell of the two grids is in the result once, where the offset puts it, and every other cell is spare.
12. No position or size makes a crop end my program. It gives exactly its rectangle, or fails as out of bounds.
13. An edge type that breaks a law doesn't get into my release, wherever it comes from.
14. What README.md promises to a program that imports the package is true in such a program, and its examples work as shown.

## Other rules
- A grid with no width or no height is a line of edges and corners, and can be cropped out, pasted and joined like any other. A join at an offset keeps that line, even between spare cells, and the result is large enough to hold it.
- Pasting such a line and then mirroring can differ from mirroring and then pasting, since its edges are always seen looking east or south.
- An empty piece has no corner, so it changes nothing, whereas a crop with no width and no height has one to settle.
- An edge on the border can be read and set from the cell just outside the grid too. That's how a paste names it to a rule, or in a `Conflict`, when it looks into the patch from there, as in "the south edge of cell (0, -1)".
- If the sides of a join at an offset don't touch, its `OutOfBounds` has the existing grid's size.
- Two cells that only touch at a corner may still be on one loop if other cells connect them, and it then passes that corner twice. So a hole that reaches the outside, or another hole, only through a corner shares a loop with it.
- Picking out only asks its test about an edge that leads to a cell of the grid that hasn't been reached yet. If the test fails, so does the call.
