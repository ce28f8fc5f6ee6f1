// What a type has to say to be stored on edges, and some types that are ready to use.

part of wallgrid

// A value on an edge. It always describes the edge as seen from one cell, looking out.
pub trait EdgeValue: Owned + Copy {
  // The same edge as seen from the other side, so that "out" is "in" and "left" is "right". A value
  // with no direction returns itself.
  reversed(self) -> Self uses nothing

  // The same edge as seen in a mirror, so that "left" is "right" but "out" is still "out". Only a
  // value that points along its edge needs this, such as a door with a hinge at one end.
  mirrored(self) -> Self uses nothing { self }

  // A grid relies on these laws to give back what it was given. They're proved for each type,
  // and only a generic type needs to say anything here, as Optional does below. They only cover
  // calls that return, so a type may negate an Int although that could overflow.
  spec keeps_laws(self) -> Bool {
    claim result
    claim edge_laws.reversal_undoes_itself(self)
    claim edge_laws.mirroring_undoes_itself(self)
    claim edge_laws.order_does_not_matter(self)

    true
  }
}

// A wall that's there or isn't. Numbers aren't edge values, since a cost is the same from both
// sides and a flow isn't: use Undirected or Flow to say which is meant.
pub Bool is EdgeValue {
  fn reversed(self) -> Bool { self }
}

pub Optional<E: EdgeValue> is EdgeValue {
  fn reversed(self) -> E? { (try self).reversed() }
  fn mirrored(self) -> E? { (try self).mirrored() }
  spec fn keeps_laws(self) -> Bool {
    if self is some(value) { value.keeps_laws() } else { true }
  }
}

// Any value that's the same from both sides, such as a cost or a material.
pub data Undirected<T: Owned + Copy> { value: T }

pub Undirected<T> is EdgeValue {
  fn reversed(self) -> Undirected<T> { self }
}

// How much leaves the cell through this edge. It's negative if the flow comes in.
pub data Flow { outward: F64 }

pub Flow is EdgeValue {
  fn reversed(self) -> Flow { Flow { outward: -@outward } }
}

// A wall, an opening or a one-way door.
pub table Passage | can_leave: Bool | can_enter: Bool {
  wall            | false           | false
  open            | true            | true
  exit_only       | true            | false
  entry_only      | false           | true
}

pub Passage is EdgeValue {
  fn reversed(self) -> Passage {
    match self {
      :exit_only => :entry_only
      :entry_only => :exit_only
      :wall | :open => self
    }
  }
}
