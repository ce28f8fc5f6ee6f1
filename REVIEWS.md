# Reviews

## 2027-01-09, at b54afd7
No bug found.

### What I tried
All of it from programs that import the package.
- 20,000 random chains of up to ten crops, transforms, pastes, joins, joins at an offset, lifts and put-downs, against a new model that keeps each edge as a vector in the plane. Cells, edges and corners were optionals, and sizes began at 0. Every result, every refusal to fit and every question put to a rule matched. So did each piece's outline, and the area that its loops enclose.
- Times on grids of 1,000 by 1,000, 2,000 by 2,000, a million by 1, 1 by a million and 0 by a million, and for outlines of half a million cells spread up to 2^40 apart. They grow with the size, and none took over 2 s.
- Releasing and running README.md's examples, and a program with floats, optionals, lists, sets, maps, a grid in each cell, edge types of its own and closures with effects.
- Offsets and outlines at the ends of Int's range, a grid pasted onto itself, and two rules that fail with different types.

### For the owner to decide
README.md or NOTES.md names each of these, so none is counted as a bug.
1. **A filler of walls doesn't seal the spare cells.** In the ticket's case 1, first open the east edge of the house's (2, 0). After the join that edge is still open, no rule is asked about it, and `reachable` from (2, 0) walks into the spare cell (3, 0). Likewise, a flow of 1 out of the house enters a spare cell whose filler's flow is 0. The ticket gives spare cells the filler "with their edges and corners". This is the open question in NOTES.md.
2. **A piece costs as much as its rectangle, however few cells it has.** Lifting two opposite corner cells of a 4,000 by 4,000 grid, turning them and putting them back took 1 s, in a program that peaked at 625 MB.
3. **A NaN disagrees with itself.** A grid with a NaN flow isn't `==` to itself after two half turns, and `refuse_edge` refuses to paste it onto its own copy.

The panics that README.md warns of took input that no real plan has: `cell_after` at Int's least value, and `filled_by` at 2^32 by 2^32.
