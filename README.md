# wallgrid
wallgrid is a Stet package for floor plans, mazes and flow simulations, which keep data on the lines between cells as well as in the cells. It gives you a rectangular grid of square cells that stores one type on its cells, another on its edges and a third on its corners. Neighboring cells share an edge, so a door that leads out of one leads into the other. All three stay aligned when you crop, rotate, mirror, paste and join grids, or move a room of any shape.

## Getting started
In an empty folder, make a program and add the package to it. Replace `PATH/TO/WALLGRID` with the folder that this file is in. You may use any scope in place of `acme`.

```sh
stet new . tool empty
stet add PATH/TO/WALLGRID acme/wallgrid
```

Replace src/main.stet with this program, which builds one wing of a house and joins it to its mirror image.

```stet
import acme/wallgrid { Cell, Grid, Passage, keep_existing, outline, refuse_edge }

fn main() {
  // Two cells by one, with a name on each cell, a Passage on each edge and a Bool on each corner.
  var wing = Grid.filled(2, 1, "hall", Passage.wall, false)
  wing.set_cell(Cell(0, 0), "vault")
  wing.set_edge(Cell(0, 0).edge(:east), :exit_only)
  Console.print("{wing.edge(Cell(1, 0).edge(:west)) == :entry_only}")  // true: it's the same door

  // Join it to its mirror image. Edges on the seam have to agree, and corners keep the wing's value.
  plan = wing.joined(wing.transformed(:mirror_left_right), :east, refuse_edge, keep_existing)
  Console.print("{plan.edge(Cell(3, 0).edge(:west)) == :exit_only}")  // true: it still leads out

  halls = plan.region(name => name == "hall")
  Console.print("{outline(halls).size}")  // 6
}
```

Then run it, and it prints `true`, `true` and `6` on three lines.

```sh
stet run
```

The demo is a longer program, which draws its plans as text. Run it from this package's folder.

```sh
stet run demo/main.stet
```

## Working with a grid
`Cell(0, 0)` is the north-west cell, x grows to the east and y to the south. `cell.edge(:north)` and `cell.corner(:south_east)` name a cell's edges and corners. An `Edge` is always seen from one cell, looking out, and `edge.opposite()` is the same edge from the other cell. It runs clockwise around its cell, from the corner `start()` to the corner `end()`.

An edge can hold a `Bool` (a wall), a `Passage` (a wall, an opening or a one-way door), a `Flow` (an F64), an `Undirected<T>` (anything with no direction, such as a cost), an optional of one of those, or a type of your own. It can't hold a plain number, since a cost is the same from both sides and a flow isn't.

| Call | What it does |
|-|-|
| `Grid.filled(width, height, cell, edge, corner)` | Makes a grid. `edge` is what's seen looking east or south. `filled_by` takes three functions of the position instead. |
| `cell(at)`, `edge(at)`, `corner(at)` | Return a value, or none outside the grid. A cell's or a corner's can be edited in place, and an edge's is a copy. |
| `set_cell`, `set_edge`, `set_corner` | Replace a value, or fail with `OutOfBounds`. |
| `cells()`, `edges()`, `corners()`, `border(side)` | List positions, each once. |
| `cropped(at, width, height)` | Copies a rectangle with its rim. It fails with `OutOfBounds` if a size is negative or the rectangle doesn't fit. A size may be 0. |
| `transformed(how)` | Makes a turned copy: `:rotate_clockwise`, `:rotate_half`, `:rotate_counterclockwise`, `:mirror_left_right`, `:mirror_top_bottom`, `:mirror_diagonal` or `:mirror_antidiagonal`. |
| `cell_after(how, at)`, `edge_after`, `corner_after` | Say where a position ends up in that copy. |
| `paste(patch, at, edge_rule, corner_rule)` | Overwrites a rectangle in place. The patch's whole rim is the seam. It fails with `OutOfBounds` if the patch overhangs. |
| `joined(other, side, edge_rule, corner_rule)` | Makes a larger grid, which starts at (0, 0), so joining on the north or west moves the existing cells. The shared line is the seam. It fails with `LengthMismatch` unless the two sides are equally long. |
| `region(matches)` | Returns the `Set<Cell>` whose values match. |
| `outline(region)` | Lists the edges around any set of cells, as seen from inside. It needs no grid. |
| `outline_loops(region)` | Puts those edges in closed loops, clockwise around the outside and counterclockwise around holes. A loop never crosses between cells that only touch at a corner. |

Reading or setting a value takes constant time. The other calls take time in proportion to the grid that they make or list, the patch or the region.

Making a grid with a size that's negative or too large panics. So does a position that would overflow an Int, as in `Cell(Int.max_value(), 0).neighbor(:east)`.

## Settling a seam
When you paste or join grids, or put a piece down, both sides have a value for each edge and corner where they meet. That line is the seam, and you pass two rules to decide what stays there. The grid's own border can be part of a seam too.

A rule can be `keep_existing`, `use_incoming`, `refuse_edge` or `refuse_corner` (which fail with a `Conflict` that says where), or a closure such as `seam => seam.existing or seam.incoming`. It gets a `Disagreement { at, existing, incoming }`, and returns the value that stays. All of the edges are settled before the corners. The first rule that fails ends the call, and the grid is then unchanged.

A rule is only called where the two values differ. They're compared with `==`, and the existing one stays if they're equal. So 0.0 agrees with -0.0, and two NaNs don't agree. To say "no data", store an optional, such as a `Flow?` or an `F64?`.

`at` is a position in the existing grid as it was, even if a join moves that grid. Edges are seen from the existing grid, looking toward the incoming one or into the piece, so a rule means the same on every side. A patch with no width or no height has no inside to look into, so its edges are seen looking east or south.

## Joining at an offset
`joined_at` joins sides of any lengths, such as a wing to part of a wall. On the east or west, `offset` is how many cells south of the grid's first row the other's first row lies. On the north or south, it's how many cells east of the grid's first column the other's lies. It may be negative.

```stet
import acme/wallgrid { Cell, Filler, Grid, Passage, refuse_corner, refuse_edge }

fn main() {
  house = Grid.filled(3, 4, "house", Passage.wall, false)
  wing = Grid.filled(2, 2, "wing", Passage.wall, false)
  lawn = Filler { cell: "lawn", edge: Passage.open, corner: false }

  // The wing starts one row down the east wall, with lawn to its north and south.
  plan = house.joined_at(wing, :east, 1, lawn, refuse_edge, refuse_corner)
  Console.print("{plan.cell(Cell(3, 1)) == "wing"}")  // true
  Console.print("{plan.region(name => name == "lawn").size}")  // 4
  Console.print("{plan.edge(Cell(3, 0).edge(:west)) == :wall}")  // true: the house keeps its wall
}
```

- The result is the smallest rectangle that holds both, and starts at (0, 0). So the grid's cells move by the other's width or height for a join on the west or north, and along the side by `-offset` if that's positive.
- A cell that comes from neither grid is spare. The `Filler` goes on those cells, and on the edges and corners that neither grid has. Its `edge` is what's seen looking east or south. An edge or a corner that a spare cell shares with a grid keeps that grid's value, and no rule is asked about it.
- The seam is the stretch that the two sides share, with both of its end corners.
- The sides have to touch, if only at a corner. Otherwise the call fails with `OutOfBounds`, before any rule is asked.

## Moving a room of any shape
A `Piece` is a copy of any set of a grid's cells, with the four edges and four corners of each, and nothing else. It may have holes or separate parts.

```stet
import acme/wallgrid { Cell, Grid, Passage, keep_existing, use_incoming }

fn main() {
  var plan = Grid.filled(5, 2, "hall", Passage.wall, false)
  plan.set_cell(Cell(0, 0), "study")
  plan.set_edge(Cell(0, 1).edge(:north), :open)
  plan.set_edge(Cell(0, 1).edge(:east), :open)

  // The walls enclose an L. Put its mirror image three cells to the east.
  cells = plan.reachable(Cell(0, 0), passage => passage.can_leave)
  (room, at) = plan.lifted(cells)
  mirrored = room.transformed(:mirror_left_right)
  plan.put_down(mirrored, Cell(at.x + 3, at.y), use_incoming, keep_existing)
  Console.print("{plan.cell(Cell(4, 0)) == "study"}")  // true
}
```

| Call | What it does |
|-|-|
| `grid.reachable(start, can_cross)` | Returns the `Set<Cell>` that can be reached from `start`, which is included. The test gets an edge's value as it's seen from the cell being left. Steps are never diagonal, and never leave the grid. It fails with `OutOfBounds` if `start` is outside. |
| `grid.lifted(cells)` | Returns the piece, and where the north-west cell of its rectangle lay in the grid. No cells give a piece with no width or height, and `Cell(0, 0)`. It fails with `OutOfBounds` if a cell is outside. |
| `piece.width`, `piece.height` | The size of the smallest rectangle that holds it. Its positions count from that rectangle's north-west cell. |
| `piece.cells()` | Returns its `Set<Cell>`, ready for `outline`. |
| `piece.cell(at)`, `edge(at)`, `corner(at)` | Return a value, or none if it belongs to none of the piece's cells. |
| `piece.transformed(how)`, `cell_after`, `edge_after`, `corner_after` | Work as they do on a grid. Where a piece lay isn't part of it, so that position doesn't turn. |
| `grid.put_down(piece, at, edge_rule, corner_rule)` | Overwrites the piece's cells in place, with each edge between two of them and each corner between four. Its other edges and corners are the seam, around holes too. `at` is for its rectangle's north-west cell. It fails with `OutOfBounds` if a cell would fall outside, so an empty piece goes anywhere. |

Pieces with the same shape and values are equal, wherever they came from. `reachable` takes time in proportion to the cells that it reaches, and the other calls at most in proportion to the piece's rectangle, however large the grid is.

## Directions on cells and corners
A transform moves the values on cells and corners without changing them, in a grid or a piece. Only edge values turn. So if a cell holds a direction, turn it yourself with `Side.transformed`, which takes the same transform:

```stet
import acme/wallgrid { Cell, Grid, Passage, Side }

fn main() {
  // The cell's arrow points at its exit.
  var plan = Grid.filled(1, 1, Side.east, Passage.wall, false)
  plan.set_edge(Cell(0, 0).edge(:east), :exit_only)

  var turned = plan.transformed(:rotate_clockwise)
  Console.print("{turned.edge(Cell(0, 0).edge(:south)) == :exit_only}")  // true: the exit has turned
  Console.print("{turned.cell(Cell(0, 0)) == :east}")  // true: the arrow hasn't

  for cell in turned.cells() {
    if edit turned.cell(cell) is some(arrow) { arrow = arrow.transformed(:rotate_clockwise) }
  }

  Console.print("{turned.cell(Cell(0, 0)) == :south}")  // true
}
```

For corners, use `corners()` and `corner(at)` in the same way. A piece's values can't be edited, so turn those in the grid, once the piece is put down.

## What's proved
Stet proves the following for grids of any size.
- Neighboring cells see the same corners, and the same edge, reversed for the opposite side. A finite `Flow` that leaves one cell enters the other in full, and whoever may leave through a `Passage` may enter on its other side. A mirror turns neither around.
- Setting or editing one value changes nothing else. `filled` puts its values everywhere, the lists have each position once, and `region` has exactly the cells that match.
- A crop gives exactly its rectangle, or fails with `OutOfBounds`, whatever numbers it's given.
- A transform takes each cell where its name says, along with its edges and corners. An edge looks the same from its cell afterward, except that a mirroring applies `mirrored` to it. Four quarter turns, two identical mirrorings, or a transform and its inverse restore everything.
- Pasting, joining and putting down put each value where this page says, and change nothing else. Where the two sides of a seam differ, your rule's answer stays. A call fails exactly when something doesn't fit or a rule refuses, and the grid is then unchanged.
- With equally long sides and an offset of 0, `joined_at` gives what `joined` does. Putting down a full rectangle gives what pasting its crop does.
- An outline has exactly the edges with the region on one side only, each once, and its loops are closed.
- `reachable` always ends, and gives every cell that can be reached and no other. A lifted piece has exactly the chosen cells, with their edges and corners. Lifting and then turning gives the same piece as turning and then lifting.
- Reading, setting, listing, cropping, transforming, pasting, the plain join, outlining, picking out, lifting and putting down never panic. Nor do `filled` and `joined_at`, for a result of up to 2^56 corners.

The proofs have these limits.
- They're made for a stand-in for your types, whose values are `==` only if they're identical. Floats aren't like that, so a single paste, join or putting down is also proved for `F64` and `Flow`, but not for other such types, like a `Flow?` or a `Set`. Calls are only compared with each other for the stand-in.
- "The same" and "restore" mean that every value is identical. A grid that holds a NaN still isn't `==` to itself.
- They only cover the answers of a rule or a test that has no effects and edits nothing.
- They assume that memory doesn't run out, and that your closures and your type's `reversed` and `mirrored` return. They don't say how long a call takes.
- They don't rule out a panic in `filled_by`, or in arithmetic on positions, such as `neighbor`, `end` and `cell_after`.
- For putting down, they assume that a piece has just its cells' edges and corners, in the smallest rectangle. That's proved of `lifted` and `transformed`, which are the only ways to get one.

proved.stet says where to find each proof.

## What's only tested
- Tests cover rules that have effects, and how often and in what order the package calls your rules and other closures. That includes asking no rule if something doesn't fit, and asking the same questions in calls that are proved to agree.
- They cover the order of `edges()` and of outlines, which way a loop runs, and `==` on pieces.
- They cover every failure's message, and what a call other than a crop fails with.
- They check that each `Passage` does what its name says, and how a `Bool`, an `Undirected` or an optional is reversed and mirrored.
- Scripts release programs that import the package, including those on this page. They check that a lawful edge type is accepted and a broken one refused, and that a program that must not panic can be released. Every kind of call is tried in such a program for just four sets of types, by a script in slow/ that's run by hand.
- Running times are tested only loosely, on a million cells, with limits that a quadratic call would miss. Moving a piece of that size, or a small one 10,000 times, has to take under ten seconds.

## Edge types of your own
To store your own type on edges, say how it looks from the other side, and in a mirror.

```stet
import acme/wallgrid { Cell, EdgeValue, Grid }

type Percent = Int where 0 <= it <= 100

// `at` is how far along the wall it is, from the left.
data Door { opens_outward: Bool, at: Percent }

Door is EdgeValue {
  fn reversed(self) -> Door { Door { opens_outward: not @opens_outward, at: 100 - @at } }

  // Leave this out unless the value has a left and a right.
  fn mirrored(self) -> Door { Door { ..self, at: 100 - @at } }
}

fn main() {
  var plan = Grid.filled(2, 1, "hall", Door { opens_outward: true, at: 50 }, false)
  plan.set_edge(Cell(1, 0).edge(:west), Door { opens_outward: true, at: 10 })
  from_behind = plan.edge(Cell(0, 0).edge(:east))
  Console.print("{from_behind == Door { opens_outward: false, at: 90 }}")  // true
}
```

`reversed` and `mirrored` each have to undo themselves, and their order mustn't matter. `stet prove` and `stet release` check that for each edge type that your program makes a grid of, even one from another package, and you needn't add anything. A generic type that holds another edge value, say in a field `way: E`, has to pass the laws on with `spec fn keeps_laws(self) -> Bool { @way.keeps_laws() }`.

**The laws have to hold exactly, and a plain build doesn't check them.** Nor do `stet check`, `stet run` or `stet test`. Say that a door's place along its wall is a float from 0 to 1, reversed as `1.0 - @at`. That builds without a warning, but it rounds, so 0.1 set on a west edge reads back as 0.09999999999999998. Only the proofs refuse it. A whole number, such as the percentage above, does the job.

## Programs that must not panic
A program that says `must not panic` can be released if it knows that the grids it makes are small. Other programs need none of this.

```stet
import acme/wallgrid { Cell, Filler, Grid, Passage, keep_existing }

must not panic

type Length = Int where 0 <= it <= 1000
type Plan = Grid<Int, Passage, Bool>

fn numbered(width: Length, height: Length) -> Plan {
  claim never panics

  Grid.filled_by(width, height, cell => cell.x, _ => Passage.wall, _ => false)
}

fn with_wing(house: Plan, wing: Plan, offset: Int) -> Plan {
  require house.width <= 1000, house.height <= 1000, wing.width <= 1000, wing.height <= 1000
  claim never panics

  lawn = Filler { cell: 0, edge: Passage.open, corner: false }
  house.joined_at(wing, :east, offset, lawn, keep_existing, keep_existing)
}

fn main() {
  // Test a size from outside once. A constant needs no test.
  size = Length.of(Env.args().size + 2) else return
  wing = Grid.filled(size, 1, 7, Passage.wall, false)
  house = numbered(size, size).transformed(:rotate_half)
  Console.print("{house.cell(Cell(0, 0)) == 1}")  // true

  if house.width > 1000 or house.height > 1000 { return }
  Console.print("{with_wing(house, wing, 1).width}")  // 4
}
```

| Call | What it needs |
|-|-|
| `filled` | Sizes that are known to be small where it's called, such as constants or `Length`s. |
| `neighbor`, `Cell.corner`, `Edge.opposite`, `start`, `end` | A position that's known to be short of the ends of Int's range. |
| `filled_by`, `joined_at` | A function of your own, as above, that limits the sizes and says `claim never panics`. |
| `cell_after`, `edge_after`, `corner_after` | Such a function too, which tests or requires that the position is in the grid or the piece. |
| Every other call | Nothing, whatever the sizes and positions. |

Keep those functions to little more than the one call, and limit a grid's size there by `require`. If such a call is made anywhere else, the release may refuse it, along with others that share its code, such as `transformed`. Your own closures, `reversed` and `mirrored` mustn't panic either, and Stet doesn't let such a program compare values of a recursive type, as a seam would. The first release may take a minute or so, since it repeats some of the package's proofs for your types.
