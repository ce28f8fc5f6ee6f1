import system { FakeLog, FakeStdout }

test "the pair of apartments is symmetric, and both fire escapes lead out" {
  var stdout = FakeStdout.new()
  code = with Console = edit stdout, Log = FakeLog.new() { main() }
  expect code == 0
  expect stdout.out.utf8_lossy().trim_end().ends_with("""
    Joined to its mirror image, with a closet pasted in:
    +---+---+---+---+---+---+---+---+
    < B   B | L | C   C | L | B   B >
    +   +---+   O   +   O   +---+   +
    | B   L   L   L | L   L   L   B |
    +---+   +   +   +   +   +   +---+
    | L   L   L   L | L   L   L   L |
    +---+---+   +---+---+   +---+---+

    A bedroom has 8 edges: (0,0) (1,0) (2,0) (2,1) (1,1) (1,2) (0,2) (0,1)
    A bedroom has 8 edges: (6,0) (7,0) (8,0) (8,1) (8,2) (7,2) (7,1) (6,1)
    """)
}
