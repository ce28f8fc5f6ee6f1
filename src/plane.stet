// A rectangle of values, stored row by row. A grid has one for each kind of thing that it holds.

pub type Plane<T: Owned> { pub readonly width: Size, pub readonly height: Size, items: List<T> }
  where items.size == width * height

Plane is Equal

// Calls `value_at` with each x and y, row by row.
pub fn Plane.filled_by<T: Owned, F>(
  width: Size,
  height: Size,
  value_at: fn(Int, Int) -> T fails F,
) -> Plane<T> fails F {
  claim if succeeds { result.width == width and result.height == height }
  claim if F is nothing and succeeds {
    every x in 0..width {
      every y in 0..height { identical(result.at(x, y), value_at(x, y)) }
    }
  }

  Plane {
    width,
    height,
    items: List.filled_by(width * height, i => value_at(i % width, i / width)),
  }
}

pub fn Plane.has(self, x: Int, y: Int) -> Bool { 0 <= x < @width and 0 <= y < @height }

pub fn Plane.at(self, x: Int, y: Int) -> edit T {
  require @has(x, y)

  @items[y * @width + x]
}

pub fn Plane.set(edit self, x: Int, y: Int, take value: T) {
  require @has(x, y)
  claim @width == old @width and @height == old @height
  claim identical(@at(x, y), old value)
  claim every i in 0..@width {
    every j in 0..@height {
      (i == x and j == y) or identical(@at(i, j), (old self).at(i, j))
    }
  }

  @items[y * @width + x] = value
}

// Copies all of `source` into this plane, with its (0, 0) at (left, top).
pub fn Plane.overwrite<T: Owned + Copy>(edit self, source: Plane<T>, left: Int, top: Int) {
  require 0 <= left <= @width - source.width, 0 <= top <= @height - source.height
  claim @width == old @width and @height == old @height
  claim every x: Int, y: Int { @is_overwritten_at(old self, source, left, top, x, y) }

  for row in 0..source.height {
    for column in 0..source.width {
      invariant every x: Int, y: Int {
        if y - top < row or (y - top == row and x - left < column) {
          @is_overwritten_at(old self, source, left, top, x, y)
        } else {
          @agrees_at(old self, x, y)
        }
      }

      @set(left + column, top + row, source.at(column, row))
    }
  }
}

pub spec fn Plane.is_overwritten_at(
  self,
  before: Plane<T>,
  source: Plane<T>,
  left: Int,
  top: Int,
  x: Int,
  y: Int,
) -> Bool {
  if 0 <= x < @width
      and 0 <= y < @height
      and 0 <= x - left < source.width
      and 0 <= y - top < source.height {
    identical(@at(x, y), source.at(x - left, y - top))
  } else {
    @agrees_at(before, x, y)
  }
}

pub spec fn Plane.agrees_at(self, other: Plane<T>, x: Int, y: Int) -> Bool {
  not (0 <= x < @width and 0 <= y < @height)
    or (other.has(x, y) and identical(@at(x, y), other.at(x, y)))
}

// A plane is nothing but its size and its values.
pub proof fn same_values_same_plane<T: Owned>(a: Plane<T>, b: Plane<T>) {
  require a.width == b.width, a.height == b.height
  require every x: Int, y: Int { a.agrees_at(b, x, y) }
  claim identical(a, b)

  prove every i in 0..a.items.size { identical(a.items[i], b.items[i]) } by {
    prove a.agrees_at(b, i % a.width, i / a.width)
  }
}
