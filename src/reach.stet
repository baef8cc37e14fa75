// The 24-inch rule: a tenoned end has to be near the timber that it goes into. This has the
// measuring, then what the rule says, and then the proof that one gives the other.
import ../share/joints { Point }
import ../share/list_limits { longest_reach }
import ./drafts { Draft, Tip }
import ./timber_rows { End, Row, key }

// Measures to a list's timbers. `places` has the positions of the rows with each mark, by its key.
pub type Ruler { pub readonly drafts: [Draft], places: Map<Text, List<Size>> }
  claim every mark_key, its_places in @places {
    every place in its_places {
      @drafts.get(place)?.filled_in(:mark) is some(mark) and key(mark) == mark_key
    }
  }

pub fn Ruler.new(drafts: [Draft]) -> Ruler {
  claim identical(result.drafts, drafts)

  var places = Map<Text, List<Size>>()
  for place, draft in drafts {
    if draft.filled_in(:mark) is some(mark) { places.get_or_insert(key(mark), []).push(place) }
  }

  Ruler { drafts, places }
}

// This is for a tenon into a mark that's in the list. If that's repeated, any of its timbers will
// do. It's false if there's nothing to measure, since that's another fault.
pub fn Ruler.is_out_of_reach(self, draft: Draft, tip: Tip) -> Bool {
  claim if not result { may_reach(@drafts, draft, tip) }

  (some(into), some(at)) = (draft.filled_in(tip.into), draft.point(tip)) else return false
  @places[key(into)].all(place => {
    (some(a), some(b)) =
      (@drafts[place].point(:start), @drafts[place].point(:end)) else return false
    a != b and not is_near(a, b, at)
  })
}

// The nearest point is part / whole of the way along. All is scaled by `whole`, to stay exact.
fn is_near(start: Point, end: Point, at: Point) -> Bool {
  claim if result and start != end { comes_near(start, end, at) }

  (along, off) = (offset(start, end), offset(start, at))
  whole = dot(along, along)
  part = dot(along, off).clamp(0, whole)
  x = whole * off.x - part * along.x
  y = whole * off.y - part * along.y
  z = whole * off.z - part * along.z
  is_within = wide_square(x) + wide_square(y) + wide_square(z) <= wide_square(longest_reach * whole)
  prove is_within == is_near_at(start, end, at, part, whole)
  is_within
}

// These numbers are too large to square in an Int.
fn wide_square(number: Int) -> i128 {
  claim result == exact_square(number)

  i128(number) * number
}

fn offset(a: Point, b: Point) -> Point { Point { x: b.x - a.x, y: b.y - a.y, z: b.z - a.z } }

fn dot(a: Point, b: Point) -> Int { a.x * b.x + a.y * b.y + a.z * b.z }

// ## The rule

pub spec fn all_tenons_reach(rows: [Row]) -> Bool {
  every row in rows {
    reaches_its_timber(rows, row.start) and reaches_its_timber(rows, row.end)
  }
}

spec fn reaches_its_timber(rows: [Row], end: End) -> Bool {
  if end.into is some(mark) {
    any row in rows {
      key(row.mark) == key(mark) and comes_near(row.start.at, row.end.at, end.at)
    }
  }
}

// Some point between a and b, which is part / whole of the way, is within 24 inches of `at`.
spec fn comes_near(a: Point, b: Point, at: Point) -> Bool {
  any whole: Int {
    any part: Int {
      0 <= part <= whole and whole > 0 and is_near_at(a, b, at, part, whole)
    }
  }
}

spec fn is_near_at(a: Point, b: Point, at: Point, part: Int, whole: Int) -> Bool {
  x = whole * (at.x - a.x) - part * (b.x - a.x)
  y = whole * (at.y - a.y) - part * (b.y - a.y)
  z = whole * (at.z - a.z) - part * (b.z - a.z)
  exact_square(x) + exact_square(y) + exact_square(z) <= exact_square(24 * whole)
}

// The proof only has to see that the same numbers are squared.
spec fn exact_square(number: Int) -> Int {
  opaque

  number * number
}

// ## The proof

// What's known of a row in which no fault was found.
pub spec fn is_measured(drafts: [Draft], draft: Draft) -> Bool {
  not draft.has_no_length() and every tip: Tip { may_reach(drafts, draft, tip) }
}

// A tenon here is near a timber of the mark that it names, unless one of them can't be measured.
pub spec fn may_reach(drafts: [Draft], draft: Draft, tip: Tip) -> Bool {
  if draft.filled_in(tip.into) is some(into) and draft.point(tip) is some(at) {
    any it in drafts {
      it.filled_in(:mark) is some(mark)
        and key(mark) == key(into)
        and if it.point(:start) is some(a) and it.point(:end) is some(b) and a != b {
          comes_near(a, b, at)
        }
    }
  }
}

// Once every row has been read, all of them can be measured.
pub proof fn measured_tenons_reach(drafts: [Draft], rows: [Row]) {
  require rows.size == drafts.size
  require every i, draft in drafts { draft.row() == rows[i] and is_measured(drafts, draft) }
  claim all_tenons_reach(rows)
}
