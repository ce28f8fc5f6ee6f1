import wallgrid { EdgeValue, Flow, Passage, Undirected }

fn is_lawful<E: EdgeValue + Equal>(value: E) -> Bool {
  value.reversed().reversed() == value
    and value.mirrored().mirrored() == value
    and value.reversed().mirrored() == value.mirrored().reversed()
}

test "the ready-made values keep the trait's laws" (wall: Bool, door: Passage?, name: Text) {
  expect is_lawful(wall) and is_lawful(door) and is_lawful(Undirected { value: name })
  expect is_lawful(Flow { outward: each(0.0, 2.5, F64.infinity()) })
}

test "each passage lets people through as its name says" {
  expect Passage.all.filter(passage => passage.can_leave) == [:open, :exit_only]
  expect Passage.all.filter(passage => passage.can_enter) == [:open, :entry_only]
}

test "whoever may leave on one side may enter on the other" {
  passage = each(Passage.all)
  expect passage.reversed().can_enter == passage.can_leave
  expect passage.reversed().can_leave == passage.can_enter
  expect passage.mirrored() == passage
}

test "what flows out of one cell flows into the other" {
  outward = each(2.5, -2.5, 1e-300, 1e300, F64.infinity())
  expect Flow { outward }.reversed() == Flow { outward: -outward }
  expect Flow { outward }.mirrored() == Flow { outward }
}

test "an undirected value is the same from both sides" {
  expect true.reversed() and not false.reversed()
  expect Undirected { value: 7 }.reversed().value == 7
}

type Hinge = left | right

Hinge is EdgeValue {
  fn reversed(self) -> Hinge {
    if self == :left { :right } else { :left }
  }

  fn mirrored(self) -> Hinge { @reversed() }
}

test "an optional passes both calls on to its value" {
  door: Hinge? = Hinge.left
  no_door: Hinge? = none
  expect door.reversed() == Hinge.right and door.mirrored() == Hinge.right
  expect no_door.reversed() is none and no_door.mirrored() is none
}

test "an optional door is reversed, but not mirrored, as a door is" {
  door: Passage? = Passage.exit_only
  expect door.reversed() == Passage.entry_only and door.mirrored() == Passage.exit_only
}

data Traffic { leaving: Int }

Traffic is EdgeValue {
  fn reversed(self) -> Traffic { Traffic { leaving: -@leaving } }
}

test "a type that only says how it's reversed looks the same in a mirror" {
  expect Traffic { leaving: 3 }.mirrored().leaving == 3 and is_lawful(Traffic { leaving: 3 })
}
