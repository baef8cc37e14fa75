// Whether a tenoned end is near enough to the timber that it goes into.
import ../share/joints { Point }
import ../share/list_limits { longest_reach }

// A timber's two ends.
pub data Span { start: Point, end: Point }

// The nearest point is part / whole of the way along. All is scaled by `whole`, to stay exact.
pub fn Span.is_near(self, at: Point) -> Bool {
  claim if result and @start != @end { comes_near(@start, @end, at) }

  (along, off) = (offset(@start, @end), offset(@start, at))
  whole = dot(along, along)
  part = dot(along, off).clamp(0, whole)
  x = whole * off.x - part * along.x
  y = whole * off.y - part * along.y
  z = whole * off.z - part * along.z
  is_near = squared(x) + squared(y) + squared(z) <= squared(longest_reach * whole)
  prove is_near == is_near_at(@start, @end, at, part, whole)
  is_near
}

fn squared(number: Int) -> i128 {
  claim result == square(number)

  i128(number) * number
}

fn offset(a: Point, b: Point) -> Point { Point { x: b.x - a.x, y: b.y - a.y, z: b.z - a.z } }

fn dot(a: Point, b: Point) -> Int { a.x * b.x + a.y * b.y + a.z * b.z }

// Some point between a and b, which is part / whole of the way, is within 24 inches of `at`.
pub spec fn comes_near(a: Point, b: Point, at: Point) -> Bool {
  any whole: Int {
    any part: Int {
      0 <= part <= whole and whole > 0 and is_near_at(a, b, at, part, whole)
    }
  }
}

spec fn is_near_at(a: Point, b: Point, at: Point, part: Int, whole: Int) -> Bool {
  x = whole * (at.x - a.x) - part * (b.x - a.x)
  y = whole * (at.y - a.y) - part * (b.y - a.y)
  z = whole * (at.z - a.z) - part * (b.z - a.z)
  square(x) + square(y) + square(z) <= square(24 * whole)
}

// The proof only has to see that the same numbers are squared.
spec fn square(number: Int) -> Int {
  opaque

  number * number
}
