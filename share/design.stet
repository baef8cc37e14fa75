// Sets out the frame of a king post barn, with no work on it. Lengths are in inches.
import ./frames { Frame, Lift, Section, Timber }
import ./joints { Half, Joint, LiftId, Point, TimberId }

pub type BentCount = Int where 2 <= it <= 8, "A barn can have from 2 to 8 bents."

const span = 288
const middle = span / 2
const bay_length = 144
const girt_height = 54
const tie_height = 132
const eave_height = 156
const ridge_height = 264
const brace_leg = 40

const heavy = Section { width: 8, depth: 10 }
const medium = Section { width: 6, depth: 8 }
const light = Section { width: 4, depth: 6 }

table Wall | title: Str {
  north    | "North"
  south    | "South"
}

// The point that's `inset` in from this wall.
fn Wall.point(self, inset: Int, y: Int, z: Int) -> Point {
  Point { x: if self is :north { inset } else { span - inset }, y, z }
}

// The parts of a bent that others are joined to. `posts` has one for each wall.
data Bent { lift: LiftId, y: Int, posts: List<TimberId>, tie: TimberId, king_post: TimberId }

// Each bay goes up as soon as its two bents have. With `has_doors`, each end bent gets a doorway.
pub fn king_post_barn(bent_count: BentCount, has_doors: Bool) -> Frame {
  var frame = Frame {}
  var previous = add_bent(edit frame, 0, has_doors)
  for index in 1..bent_count {
    bent = add_bent(edit frame, index, has_doors and index == bent_count - 1)
    add_bay(edit frame, "ABCDEFG"[index - 1..index], previous, bent)
    previous = bent
  }

  frame
}

fn add_bent(edit frame: Frame, index: Int, has_door: Bool) -> Bent {
  (lift, y) = (add_lift(edit frame, "Bent {index + 1}", []), index * bay_length)
  posts = Wall.all.map(wall => {
    (foot, top) = (wall.point(0, y, 0), wall.point(0, y, eave_height))
    add_timber(edit frame, "{wall.title} post", heavy, foot, top)
  })

  (north, south) = (Wall.north.point(0, y, tie_height), Wall.south.point(0, y, tie_height))
  tie = add_between(edit frame, "Tie beam", heavy, (posts[0], north), (posts[1], south))

  seat = Point { x: middle, y, z: tie_height }
  king_post = add_timber(edit frame, "King post", heavy, seat, Point { ..seat, z: ridge_height })
  add_joint(edit frame, king_post, (tie, seat))

  bent = Bent { lift, y, posts, tie, king_post }
  for wall in Wall.all {
    add_bent_side(edit frame, bent, wall)
    if has_door { add_door_side(edit frame, bent, wall) }
  }

  bent
}

fn add_bent_side(edit frame: Frame, bent: Bent, wall: Wall) {
  (post, y) = (bent.posts[Int(wall)], bent.y)
  knee = (post, wall.point(0, y, tie_height - brace_leg))
  under_tie = (bent.tie, wall.point(brace_leg, y, tie_height))
  add_between(edit frame, "{wall.title} brace", light, knee, under_tie)

  // Timbers stop at the king post's face, so that the joints on its two sides are drawn apart.
  face = middle - 10
  (tail, peak) = (on_roof(wall, -18, y), on_roof(wall, face, y))
  rafter = add_timber(edit frame, "{wall.title} rafter", medium, tail, peak)
  add_joint(edit frame, post, (rafter, on_roof(wall, 0, y)))
  add_joint(edit frame, rafter, (bent.king_post, peak))

  foot = (bent.king_post, wall.point(face, y, tie_height + 28))
  add_between(edit frame, "{wall.title} strut", light, foot, (rafter, on_roof(wall, middle / 2, y)))
}

// The roof rises 8 in 12.
fn on_roof(wall: Wall, inset: Int, y: Int) -> Point {
  wall.point(inset, y, eave_height + inset * 8 / 12)
}

fn add_door_side(edit frame: Frame, bent: Bent, wall: Wall) {
  (inset, y) = (88, bent.y)
  top = wall.point(inset, y, tie_height)
  door_post = add_timber(edit frame, "{wall.title} door post", medium, Point { ..top, z: 0 }, top)
  add_joint(edit frame, door_post, (bent.tie, top))

  outer = (bent.posts[Int(wall)], wall.point(0, y, girt_height))
  inner = (door_post, wall.point(inset, y, girt_height))
  add_between(edit frame, "{wall.title} girt", light, outer, inner)
}

fn add_bay(edit frame: Frame, letter: Str, west: Bent, east: Bent) {
  _ = add_lift(edit frame, "Bay {letter}", [west.lift, east.lift])
  for wall in Wall.all {
    posts = (west.posts[Int(wall)], east.posts[Int(wall)])
    add_braced_beam(edit frame, "{wall.title} plate", wall.title, posts, eave_height - 6)
    (start, end) = (on_post(frame, posts.0, girt_height), on_post(frame, posts.1, girt_height))
    add_between(edit frame, "{wall.title} girt", light, start, end)
  }

  add_braced_beam(
    edit frame,
    "Ridge beam",
    "Ridge ",
    (west.king_post, east.king_post),
    ridge_height,
  )
}

// The braces' names start with `prefix`, as in "Northwest brace" or "Ridge west brace".
fn add_braced_beam(edit frame: Frame, name: Str, prefix: Str, posts: (TimberId, TimberId), z: Int) {
  (start, end) = (on_post(frame, posts.0, z), on_post(frame, posts.1, z))
  beam = add_between(edit frame, name, medium, start, end)
  for (direction, (post, corner), reach) in [
    ("west", start, brace_leg),
    ("east", end, -brace_leg),
  ] {
    knee = on_post(frame, post, z - brace_leg)
    under_beam = (beam, Point { ..corner, y: corner.y + reach })
    add_between(edit frame, "{prefix}{direction} brace", light, knee, under_beam)
  }
}

// ## Adding to the newest lift

// A timber, and the place on it where a mortise goes.
type Mortise = (TimberId, Point)

fn on_post(frame: Frame, post: TimberId, z: Int) -> Mortise {
  (post, Point { ..frame.timbers[post].start, z })
}

fn add_lift(edit frame: Frame, name: Str, hangs_on: [LiftId]) -> LiftId {
  id = frame.lifts.size
  frame.lifts.push(Lift { id, name, hangs_on })
  frame.order.push(id)
  id
}

fn add_timber(
  edit frame: Frame,
  name: Str,
  section: Section,
  start: Point,
  end: Point,
) -> TimberId {
  (id, lift) = (frame.timbers.size, frame.lifts.size - 1)
  prefix =
    frame.lifts[lift].name.cut(' ').1 else panic("a lift's name ends in its number or letter")
  mark = "{prefix}-{(frame.timbers.count(timber => timber.lift == lift) + 1).zero_pad(2)}"
  frame.timbers.push(Timber { id, lift, mark, name, section, start, end })
  id
}

fn add_joint(edit frame: Frame, tenoned: TimberId, mortise: Mortise) {
  frame.joints.push(Joint {
    id: frame.joints.size,
    lift: frame.lifts.size - 1,
    at: mortise.1,
    mortise: Half { timber: mortise.0 },
    tenon: Half { timber: tenoned },
  })
}

// Adds a timber that has a tenon at each end.
fn add_between(
  edit frame: Frame,
  name: Str,
  section: Section,
  start: Mortise,
  end: Mortise,
) -> ignorable TimberId {
  id = add_timber(edit frame, name, section, start.1, end.1)
  add_joint(edit frame, id, start)
  add_joint(edit frame, id, end)
  id
}
