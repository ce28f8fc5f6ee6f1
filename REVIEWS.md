# Reviews

## 2027-01-09, at b54afd7
No bug found.

### What I tried
All of it from programs that import the package.
- 20,000 random chains of up to ten crops, transforms, pastes, joins, joins at an offset, lifts and put-downs, against a new model that keeps each edge as a vector in the plane. Cells, edges and corners were optionals, and sizes began at 0. Every result, every refusal to fit and every question put to a rule matched. So did each piece's outline, and the area that its loops enclose.
- Times on grids of 1,000 by 1,000, 2,000 by 2,000, a million by 1, 1 by a million and 0 by a million, and for outlines of half a million cells spread up to 2^40 apart. They grow with the size, and none took over 2 s.
- Releasing and running README.md's examples, and a program with floats, optionals, lists, sets, maps, a grid in each cell, edge types of its own and closures with effects.
- Offsets and outlines at the ends of Int's range, a grid pasted onto itself, and two rules that fail with different types.

### For the owner to decide
README.md or NOTES.md names each of these, so none is counted as a bug.
1. **A filler of walls doesn't seal the spare cells.** In the ticket's case 1, first open the east edge of the house's (2, 0). After the join that edge is still open, no rule is asked about it, and `reachable` from (2, 0) walks into the spare cell (3, 0). Likewise, a flow of 1 out of the house enters a spare cell whose filler's flow is 0. The ticket gives spare cells the filler "with their edges and corners". This is the open question in NOTES.md.
2. **A piece costs as much as its rectangle, however few cells it has.** Lifting two opposite corner cells of a 4,000 by 4,000 grid, turning them and putting them back took 1 s, in a program that peaked at 625 MB.
3. **A NaN disagrees with itself.** A grid with a NaN flow isn't `==` to itself after two half turns, and `refuse_edge` refuses to paste it onto its own copy.

The panics that README.md warns of took input that no real plan has: `cell_after` at Int's least value, and `filled_by` at 2^32 by 2^32.

## 2027-01-09, at 18047a6
No bug found.

### What I tried
The review above compared the calls with a model, so I looked at the ways that a program can use the package.
- Every transform, lifting, putting down and both joins, natively and as JavaScript, on `()`, nested optionals, decimals, arrays, `Frozen` and `Box`, a recursive room type, and pieces stored on a grid.
- Releasing six lawful edge types, with lists, variants, ranges and floats. Four unlawful ones were refused, one of them inside an optional, one generic and one with its own `keeps_laws`.
- A library that imports this one, inside a program that imports both. An importer's own claim about a door's two sides was proved.
- Known answers on a million cells: a one-way maze stays connected when it's mirrored, and a flow simulation keeps its total.
- Times for text values, large values that are read or edited in place, concentric rings and diagonal regions. They grow with the size, in a build, a development run and JavaScript.
- Rules that wait, paste into another grid or fail with `OutOfBounds` themselves, and 400 tasks that paste into one grid. 800,000 calls that fail partway leak no memory. The compiler refuses a rule that edits the grid being joined, and an edit through `edge` or a piece.

### For the owner to decide
None of these gives an answer that SPEC.md, README.md or NOTES.md rules out for a lawful edge type.
1. **An edge type from another package isn't checked by the program that uses it.** A library has a `Door` whose `mirrored` always sets `is_left` to true. Its own `stet prove` refuses that, but a program that adds its folder is proved and released, and two mirrorings then don't restore its grid. The release's report says that it trusts its packages' claims.
2. **A program under `must not panic` can't be released if it crops, transforms, pastes, joins, lifts or puts down.** `grid.transformed(:rotate_half)` is refused as "may panic", although README.md says that it never does. I saw no such panic, and `must only panic explicitly` is accepted.
3. **A door's place along its wall can't be a float from 0 to 1.** With `reversed` as `1.0 - @at`, the type builds without a warning, and 0.1 set on a west edge reads back as 0.09999999999999998. Only the proofs refuse it. A whole percentage works.
4. **A crop with a negative size panics, where one at a negative position fails.** A selection that's dragged from (3, 3) to (1, 1) gives `cropped(Cell(3, 3), -2, -2)`, which ends the program despite its `catch`.
5. **A direction on a cell doesn't turn with its walls.** A cell holds `Side.east`, and its east edge is an exit. After a clockwise turn the exit is on the south, and the cell points at a wall. NOTES.md says so, but README.md doesn't.

Two smaller ones are compile errors. A record that holds a grid can't be `Json`. And `catch e` on a paste is refused if its rule calls `set_edge` on another grid, since both can fail with `OutOfBounds`.
