# wallgrid
A Stet package for floor plans, mazes and flow simulations. It's a rectangular grid of square cells that stores one type on its cells, another on its edges and a third on its corners, and keeps all three aligned through cropping, rotation, mirroring, pasting and joining. A room of any shape can be picked out, lifted, turned and put down.

Add it to your project with `stet add PATH/TO/THIS/FOLDER acme/wallgrid`, using any scope that you like in place of `acme`.

```stet
import acme/wallgrid { Cell, Grid, Passage, keep_existing, outline, refuse_edge }

fn main() {
  // Two cells by one, with a name on each cell, a Passage on each edge and a Bool on each corner.
  var wing = Grid.filled(2, 1, "hall", Passage.wall, false)
  wing.set_cell(Cell(0, 0), "vault")
  wing.set_edge(Cell(0, 0).edge(:east), :exit_only)
  Console.print("{wing.edge(Cell(1, 0).edge(:west)) == :entry_only}")  // true: it's the same door

  // Join it to its mirror image. Edges on the seam have to agree, and corners keep the wing's value.
  plan = wing.joined(wing.transformed(:mirror_left_right), :east, refuse_edge, keep_existing)
  Console.print("{plan.edge(Cell(3, 0).edge(:west)) == :exit_only}")  // true: it still leads out

  halls = plan.region(name => name == "hall")
  Console.print("{outline(halls).size}")  // 6
}
```

demo/main.stet is a longer program, which draws its plans as text.

## Positions
`Cell(0, 0)` is the north-west cell, x grows to the east and y to the south. `cell.edge(:north)` and `cell.corner(:south_east)` name a cell's edges and corners. An `Edge` is always seen from one cell, looking out, and `edge.opposite()` is the same edge from the other cell. It runs clockwise around its cell, from the corner `start()` to the corner `end()`.

| Call | What it does |
|-|-|
| `Grid.filled(width, height, cell, edge, corner)` | Makes a grid. `edge` is what's seen looking east or south. `filled_by` takes three functions of the position instead. |
| `cell(at)`, `edge(at)`, `corner(at)` | Return a value, or none outside the grid. A cell's or a corner's can be edited in place, and an edge's is a copy. |
| `set_cell`, `set_edge`, `set_corner` | Replace a value, or fail with `OutOfBounds`. |
| `cells()`, `edges()`, `corners()`, `border(side)` | List positions, each once. |
| `cropped(at, width, height)` | Copies a rectangle with its rim. It fails with `OutOfBounds` if a size is negative or the rectangle doesn't fit. A size may be 0. |
| `transformed(how)` | Makes a turned copy: `:rotate_clockwise`, `:rotate_half`, `:rotate_counterclockwise`, `:mirror_left_right`, `:mirror_top_bottom`, `:mirror_diagonal` or `:mirror_antidiagonal`. |
| `cell_after(how, at)`, `edge_after`, `corner_after` | Say where a position ends up in that copy. |
| `paste(patch, at, edge_rule, corner_rule)` | Overwrites a rectangle in place. The patch's whole rim is the seam. It fails with `OutOfBounds` if the patch overhangs. |
| `joined(other, side, edge_rule, corner_rule)` | Makes a larger grid, which starts at (0, 0), so joining on the north or west moves the existing cells. The shared line is the seam. It fails with `LengthMismatch` unless the two sides are equally long. |
| `joined_at(other, side, offset, filler, edge_rule, corner_rule)` | Joins sides of any lengths. See "Joining at an offset". |
| `region(matches)` | Returns the `Set<Cell>` whose values match. |
| `outline(region)` | Lists the edges around any set of cells, as seen from inside. It needs no grid. |
| `outline_loops(region)` | Puts those edges in closed loops, clockwise around the outside and counterclockwise around holes. |

Reading or setting a value takes constant time. The other calls take time in proportion to the grid that they make or list, the patch or the region.

## Directions on cells and corners
A transform moves the values on cells and corners without changing them, in a grid or a piece. Only edge values turn. So if a cell holds a direction, turn it yourself with `Side.transformed`, which takes the same transform:

```stet
import acme/wallgrid { Cell, Grid, Passage, Side }

fn main() {
  // The cell's arrow points at its exit.
  var plan = Grid.filled(1, 1, Side.east, Passage.wall, false)
  plan.set_edge(Cell(0, 0).edge(:east), :exit_only)

  var turned = plan.transformed(:rotate_clockwise)
  Console.print("{turned.edge(Cell(0, 0).edge(:south)) == :exit_only}")  // true: the exit has turned
  Console.print("{turned.cell(Cell(0, 0)) == :east}")  // true: the arrow hasn't

  for cell in turned.cells() {
    if edit turned.cell(cell) is some(arrow) { arrow = arrow.transformed(:rotate_clockwise) }
  }

  Console.print("{turned.cell(Cell(0, 0)) == :south}")  // true
}
```

For corners, use `corners()` and `corner(at)` in the same way. A piece's values can't be edited, so turn those in the grid, once the piece is put down.

## Joining at an offset
`joined_at` joins a wing to part of a wall. On the east or west, `offset` is how many cells south of the grid's first row the other's first row lies. On the north or south, it's how many cells east of the grid's first column the other's lies. It may be negative.

```stet
import acme/wallgrid { Cell, Filler, Grid, Passage, refuse_corner, refuse_edge }

fn main() {
  house = Grid.filled(3, 4, "house", Passage.wall, false)
  wing = Grid.filled(2, 2, "wing", Passage.wall, false)
  lawn = Filler { cell: "lawn", edge: Passage.open, corner: false }

  // The wing starts one row down the east wall, with lawn to its north and south.
  plan = house.joined_at(wing, :east, 1, lawn, refuse_edge, refuse_corner)
  Console.print("{plan.cell(Cell(3, 1)) == "wing"}")  // true
  Console.print("{plan.region(name => name == "lawn").size}")  // 4
  Console.print("{plan.edge(Cell(3, 0).edge(:west)) == :wall}")  // true: the house keeps its wall
}
```

- The result is the smallest rectangle that holds both, and starts at (0, 0). So the grid's cells move by the other's width or height for a join on the west or north, and along the side by `-offset` if that's positive.
- A cell that comes from neither grid is spare. The `Filler` goes on those cells, and on the edges and corners that neither grid has. Its `edge` is what's seen looking east or south. An edge or a corner that a spare cell shares with a grid keeps that grid's value, and no rule is asked about it.
- The seam is the stretch that the two sides share, with both of its end corners. Rules are told positions in the grid as it was.
- The sides have to touch, if only at a corner. Otherwise it fails with `OutOfBounds`, before any rule is asked.

## Pieces
A `Piece` is a copy of any set of a grid's cells, with the four edges and four corners of each, and nothing else. It may have holes or separate parts.

```stet
import acme/wallgrid { Cell, Grid, Passage, keep_existing, use_incoming }

fn main() {
  var plan = Grid.filled(5, 2, "hall", Passage.wall, false)
  plan.set_cell(Cell(0, 0), "study")
  plan.set_edge(Cell(0, 1).edge(:north), :open)
  plan.set_edge(Cell(0, 1).edge(:east), :open)

  // The walls enclose an L. Put its mirror image three cells to the east.
  cells = plan.reachable(Cell(0, 0), passage => passage.can_leave)
  (room, at) = plan.lifted(cells)
  mirrored = room.transformed(:mirror_left_right)
  plan.put_down(mirrored, Cell(at.x + 3, at.y), use_incoming, keep_existing)
  Console.print("{plan.cell(Cell(4, 0)) == "study"}")  // true
}
```

| Call | What it does |
|-|-|
| `grid.reachable(start, can_cross)` | Returns the `Set<Cell>` that can be reached from `start`, which is included. The test gets an edge's value as it's seen from the cell being left. Steps are never diagonal, and never leave the grid. It fails with `OutOfBounds` if `start` is outside. |
| `grid.lifted(cells)` | Returns the piece, and where the north-west cell of its rectangle lay in the grid. No cells give a piece with no width or height, and `Cell(0, 0)`. It fails with `OutOfBounds` if a cell is outside. |
| `piece.width`, `piece.height` | The size of the smallest rectangle that holds it. Its positions count from that rectangle's north-west cell. |
| `piece.cells()` | Returns its `Set<Cell>`, ready for `outline`. |
| `piece.cell(at)`, `edge(at)`, `corner(at)` | Return a value, or none if it belongs to none of the piece's cells. |
| `piece.transformed(how)`, `cell_after`, `edge_after`, `corner_after` | Work as they do on a grid. Where a piece lay isn't part of it, so that position doesn't turn. |
| `grid.put_down(piece, at, edge_rule, corner_rule)` | Overwrites the piece's cells in place, with each edge between two of them and each corner between four. Its other edges and corners are the seam, around holes too. `at` is for its rectangle's north-west cell. It fails with `OutOfBounds` if a cell would fall outside, so an empty piece goes anywhere. |

Pieces with the same shape and values are equal, wherever they came from. `reachable` takes time in proportion to the cells that it reaches, and the other calls at most in proportion to the piece's rectangle, however large the grid is.

## Edge values
`Bool` (a wall), `Passage` (a wall, an opening or a one-way door), `Flow` (an F64), `Undirected<T>` (a cost, a material or anything else with no direction) and optionals of them are ready to use. A plain number isn't an edge value, since a cost is the same from both sides and a flow isn't. For a type of your own, say how it looks from the other side:

```stet
import acme/wallgrid { EdgeValue }

data Door { opens_outward: Bool, has_hinge_on_left: Bool }

Door is EdgeValue {
  fn reversed(self) -> Door {
    Door { opens_outward: not @opens_outward, has_hinge_on_left: not @has_hinge_on_left }
  }

  // Leave this out unless the value has a left and a right.
  fn mirrored(self) -> Door { Door { ..self, has_hinge_on_left: not @has_hinge_on_left } }
}
```

`reversed` and `mirrored` each have to undo themselves, and their order mustn't matter. `stet prove` and `stet release` check that for each edge type that your program makes a grid of, even one from another package, and you needn't add anything. A generic type that holds another edge value, say in a field `way: E`, has to pass the laws on with `spec fn keeps_laws(self) -> Bool { @way.keeps_laws() }`.

**The laws have to hold exactly, and a plain build doesn't check them.** Nor do `stet check`, `stet run` or `stet test`. Say that a door's place along its wall is a float from 0 to 1, reversed as `1.0 - @at`. That builds without a warning, but it rounds, so 0.1 set on a west edge reads back as 0.09999999999999998. Only the proofs refuse it. A whole number, such as a percentage, does the job:

```stet
import acme/wallgrid { Cell, EdgeValue, Grid }

type Percent = Int where 0 <= it <= 100

// How far along the wall it is, from the left.
data Door { at: Percent }

Door is EdgeValue {
  fn reversed(self) -> Door { Door { at: 100 - @at } }
  fn mirrored(self) -> Door { Door { at: 100 - @at } }
}

fn main() {
  var plan = Grid.filled(2, 1, "hall", Door { at: 50 }, false)
  plan.set_edge(Cell(1, 0).edge(:west), Door { at: 10 })
  Console.print("{plan.edge(Cell(1, 0).edge(:west)) == Door { at: 10 }}")  // true
  Console.print("{plan.edge(Cell(0, 0).edge(:east)) == Door { at: 90 }}")  // true
}
```

## Seams
A rule is only called where the two grids, or the grid and the piece, differ. It gets a `Disagreement { at, existing, incoming }`, and returns the value that stays. `at` is a position in the existing grid as it was, even if a join moves that grid. Edges are seen from the existing grid, looking toward the incoming one or into the piece, so a rule means the same on every side. The grid's own border is part of a seam too. A patch with no width or no height has no inside to look into, so its edges are seen looking east or south, as `filled` sees them.

Pass `keep_existing`, `use_incoming`, `refuse_edge` or `refuse_corner` (which fail with a `Conflict` that says where), or a closure such as `seam => seam.existing or seam.incoming`. If a rule fails, so does the call, and the grid is unchanged.

Values are compared with `==`, and the existing one stays if they're equal. So 0.0 agrees with -0.0, and two NaNs don't agree. To say "no data", store an optional, such as a `Flow?` or an `F64?`.

## Programs that must not panic
A program that says `must not panic` can be released if it knows that the grids it makes are small. Other programs need none of this.

```stet
import acme/wallgrid { Cell, Filler, Grid, Passage, keep_existing }

must not panic

type Length = Int where 0 <= it <= 1000
type Plan = Grid<Int, Passage, Bool>

fn numbered(width: Length, height: Length) -> Plan {
  claim never panics

  Grid.filled_by(width, height, cell => cell.x, _ => Passage.wall, _ => false)
}

fn with_wing(house: Plan, wing: Plan, offset: Int) -> Plan {
  require house.width <= 1000, house.height <= 1000, wing.width <= 1000, wing.height <= 1000
  claim never panics

  lawn = Filler { cell: 0, edge: Passage.open, corner: false }
  house.joined_at(wing, :east, offset, lawn, keep_existing, keep_existing)
}

fn main() {
  // Test a size from outside once. A constant needs no test.
  size = Length.of(Env.args().size + 2) else return
  wing = Grid.filled(size, 1, 7, Passage.wall, false)
  house = numbered(size, size).transformed(:rotate_half)
  Console.print("{house.cell(Cell(0, 0)) == 1}")  // true

  if house.width > 1000 or house.height > 1000 { return }
  Console.print("{with_wing(house, wing, 1).width}")  // 4
}
```

| Call | What it needs |
|-|-|
| `filled` | Sizes that are known to be small where it's called, such as constants or `Length`s. |
| `neighbor`, `Cell.corner`, `Edge.opposite`, `start`, `end` | A position that's known to be short of the ends of Int's range. |
| `filled_by`, `joined_at` | A function of your own, as above, that limits the sizes and says `claim never panics`. |
| `cell_after`, `edge_after`, `corner_after` | Such a function too, which tests or requires that the position is in the grid or the piece. |
| Every other call | Nothing, whatever the sizes and positions. |

Keep those functions to little more than the one call, and limit a grid's size there by `require`. If such a call is made anywhere else, the release may refuse it, along with others that share its code, such as `transformed`. Your own closures, `reversed` and `mirrored` mustn't panic either, and Stet doesn't let such a program compare values of a recursive type, as a seam would. The first release may take a minute or so, since it repeats some of the package's proofs for your types.

## What's proved
These hold for any size, within the limits under "Where the proofs stop".

### Reading and setting
- Neighboring cells see the same edge, reversed for the opposite side, and the same corners at its ends.
- A finite `Flow` that leaves one cell enters the other in full, and whoever may leave through a `Passage` may enter on its other side. A mirror turns neither around.
- Setting a cell, an edge or a corner stores that value and changes nothing else. It fails only outside the grid. Editing a cell or a corner in place changes nothing else either.
- `filled` puts its values everywhere, with its edge value seen looking east or south.
- `cells`, `edges`, `corners` and `border` list each of their positions once, and `region` has exactly the cells that match.

### Cropping and turning
- A crop takes any whole numbers as its position and size. It has exactly the values of its rectangle, or fails with `OutOfBounds` and the grid's size. It fails only if a size is negative or the rectangle doesn't fit.
- A transform takes each cell where its name says, and each edge and corner goes along with its cells. An edge looks the same from its cell afterward, except that a mirroring applies `mirrored` to it.
- Four quarter turns, two identical mirrorings, or a transform and its inverse restore everything.

### Pasting, joining and putting down
All of these calls settle a seam in the same way.
- Where the two values are equal, the existing one stays. Elsewhere the rule's answer does, and the rule is given the position and values that "Seams" describes.
- A call fails exactly when a rule refuses a place that differs, or something doesn't fit: a patch or a piece overhangs, a plain join's sides differ in length, or the sides of a join at an offset don't touch. The grid is then unchanged.
- With `keep_existing`, the existing grid keeps every edge and corner of the seam, seen from either side.
- With `refuse_edge` and `refuse_corner`, a patch that fits is accepted exactly if it agrees all around its rim.

Away from the seam:
- A paste has the patch's values inside and the old ones outside.
- A join has both grids' values in their places.
- A join at an offset gives the smallest rectangle that holds both grids. Each of their cells is in it once, where the offset puts it. The filler goes on just the cells, edges and corners that neither grid has, so it never replaces a wall.
- Putting a piece down gives the grid the piece's cells, and the edges and corners inside it. Nothing else changes.

Two pairs of calls are accepted in the same cases, and give the same grid:
- `joined`, and `joined_at` with equally long sides and an offset of 0.
- Putting down a piece that's a full rectangle, and pasting its crop.

### Outlines and pieces
- `outline` has exactly the edges with the region on one side only, each once.
- `outline_loops` has those same edges, each once, in loops that are closed: each edge ends where the next one starts, and the last where the first does. No loop crosses between cells that only touch at a corner.
- `reachable` has every cell that can be reached from the start, and no other. It always ends. With a test that can't fail, it fails exactly when the start is outside the grid.
- A lifted piece has exactly the chosen cells, with their edges and corners, in the smallest rectangle that holds them, and `lifted` says where that lay. It fails only if a cell is outside the grid. `cells` has exactly the piece's cells.
- Lifting cells and then turning the piece gives the same piece as turning the grid and then lifting those cells. Each value ends up where `cell_after`, `edge_after` or `corner_after` says.

### No panics
- Reading, setting, listing, cropping, transforming, pasting, the plain join, outlining, picking out, lifting and putting down never panic, whatever position they're given, or whatever size for a crop.
- Nor does `filled`, or `joined_at` at any offset, for a result of up to 2^56 corners.

### Where the proofs stop
- They're made for a stand-in for your types, whose values are `==` only if they're identical. Floats aren't like that, since 0.0 equals -0.0 and a NaN equals nothing. So what one paste, join or putting down does is also proved for `F64` and `Flow`. It isn't for other such types, like a `Flow?` or a `Set`, and the two pairs of calls are only compared for the stand-in.
- "The same" and "restore" mean that every value is identical. A grid that holds a NaN still isn't `==` to itself.
- What they say of a rule's answers, or of `region`'s or `reachable`'s test, only covers a closure that has no effects and edits nothing.
- They assume that memory doesn't run out, and that your closures and your type's `reversed` and `mirrored` return. They don't say how long a call takes.
- They don't rule out a panic in `filled_by`, or in arithmetic on positions, such as `neighbor`, `end` and `cell_after`.
- For putting down, they assume that a piece has just its cells' edges and corners, in the smallest rectangle. That's proved of every piece that `lifted` or `transformed` returns, and there's no other way to get one.

## What's only tested
- How often a rule is called, and in what order: once for each place that differs, edges before corners, and not again after a failure. No rule is called if something doesn't fit.
- What a call other than a crop fails with: `OutOfBounds` or `LengthMismatch` if something doesn't fit, and otherwise the first failure of a rule. That includes what each failure holds, and every failure's message.
- That `joined_at` at offset 0 asks its rules the same questions as `joined`, in the same order, and that a full rectangle asks the same as its crop.
- Which edges `reachable` asks about.
- That `==` finds pieces with the same shape and values equal, wherever they came from.
- Rules that have effects, and the order in which `filled_by` asks for values and `edges` lists them.
- That each `Passage` lets people through as its name says, that a `Bool` or an `Undirected` is the same from both sides, and that an optional is reversed and mirrored as its value is.
- That the laws of an edge type are enforced in a program that imports this one (test/edge_laws.sh, test/rounding_door.sh), and that a program whose type keeps them can be released (test/lawful_release.sh), even if the type comes from a third package (test/packaged_door.sh).
- That a program that must not panic can be released (test/no_panics.sh). Every kind of call is tried for four sets of types, including floats, optionals and sets (slow/no_panics_in_any_call.sh, which is run by hand).
- That the programs on this page are released, and print what their comments say (test/readme.sh).
- The running times given above, and only loosely: each kind of call is made on a million cells, within a limit that a quadratic one would miss (test/large.sh). A piece of a million cells is picked out and moved in under ten seconds, and so is a small one, 10,000 times, in a grid of that size (test/large_pieces.sh).

Crops, transforms, pastes, joins and pieces are also compared with a plain drawing (tests/drawing.tests), and outlines and picking out with plain models.

## What's checked at run time
Making a grid with a size that's negative or too large panics, and so does a position that would overflow an Int, as in `Cell(Int.max_value(), 0).neighbor(:east)`.
