import ../../share/changes { small_barn }
import ../../share/design
import ../../share/frames { Lift, Section }
import ../../share/joints { Half }
import ./lamps
import ./tags

fn point(x: Int, y: Int, z: Int) -> Point { Point { x, y, z } }

// The first `own_count` timbers are Lift 1's, and each has a tenon into the next, of either lift.
fn frame_with(sticks: [(Point, Point)], own_count: Int) -> Frame {
  timbers = List.filled_by(sticks.size, id => {
    (lift, section) = (if id < own_count { 1 } else { 0 }, Section { width: 6, depth: 8 })
    mark = "WMWM-{id.zero_pad(3)}"
    Timber { id, lift, mark, name: "Stick", section, start: sticks[id].0, end: sticks[id].1 }
  })

  joints = List.filled_by(min(own_count, sticks.size - 1), id => {
    Joint {
      id,
      lift: 1,
      at: sticks[id].1,
      mortise: Half { timber: id + 1 },
      tenon: Half { timber: id },
    }
  })

  lifts = [Lift { id: 0, name: "Under" }, Lift { id: 1, name: "Over", hangs_on: [0] }]
  Frame { lifts, timbers, joints, order: [0, 1] }
}

fn seen_from(y: Int, z: Int) -> Text {
  borrowed = (point(0, -900, -900), point(0, 900, 900))
  match for_lift(
    frame_with([(point(0, 50, 70), point(99, 50 + y, 70 + z)), borrowed], 1),
    1,
  ).projection {
    :end => "the end"
    :above => "above"
    else => "the side"
  }
}

test seen_from {
  12, 99   => "the end"
  -12, 0   => "the end"
  13, 12   => "above"
  -99, -12 => "above"
  13, 13   => "the side"
}

fn expect_to_fill(paper: Paper, points: [Point], share: F64) {
  (area, spots) = (paper.area, points.map(it => paper.spot(it)))
  for spot in spots {
    expect area.left + 16 <= spot.x <= area.right - 16
    expect area.top + 16 <= spot.y <= area.bottom - 16
  }

  // It's large beside a lamp, and it spans the drawing. Only a lone point can't do that.
  width = (spots.map(it => it.x).max() else never) - (spots.map(it => it.x).min() else never)
  height = (spots.map(it => it.y).max() else never) - (spots.map(it => it.y).min() else never)
  (across, down) = (area.right - area.left - 32, area.bottom - area.top - 32)
  if paper.scale >= 264.0 { return }
  expect across >= 323 or down >= 263
  expect F64(max(width, height) + 2) >= share * F64(max(across, down))
}

type Inches = Int where -2400 <= it <= 2400
type Place = (Inches, Inches, Inches)
type Sticks = List<(Place, Place)> where 1 <= it.size <= 12

test "any lift and any barn is drawn whole and fills its paper, with no tag on a lamp or a tag" (
  sticks: Sticks,
  borrowed_count: u8,
) {
  ends = sticks.map(((a, b)) => {
    // A list can't have a timber with no length.
    (point(a.0, a.1, a.2), point(b.0, b.1, b.2 + if a == b { 1 } else { 0 }))
  })

  frame = frame_with(ends, sticks.size - borrowed_count % sticks.size)
  (paper, own) = (for_lift(frame, 1), frame.timbers.filter(it => it.lift == 1))
  expect own.all(timber => paper.timbers.has(timber))
  expect_to_fill(paper, ends_of(own), 0.75)
  expect_to_fill(for_barn(frame), ends_of(frame.timbers), 1.0)

  lights = lamps.placed(paper, frame, frame.joints)
  areas = tags.placed(paper, frame.joints, lights).map(tag => tag.area)
  for i, a in areas {
    for lamp in lights.spots {
      (x, y) = (lamp.x.clamp(a.left, a.right), lamp.y.clamp(a.top, a.bottom))
      expect (lamp.x - x).pow(2) + (lamp.y - y).pow(2) >= lights.radius.pow(2)
    }

    for b in areas[..i] {
      expect a.right <= b.left or b.right <= a.left or a.bottom <= b.top or b.bottom <= a.top
    }
  }
}

test "every wall of a bay is drawn apart, however narrow, long, tall or overhung it is" {
  walls: List<Int> = each([0, 48], [-900, 900], [0, 100, 400, 500])
  (length, height, overhang) = (each(20, 144, 2000), each(140, 2400), each(0, 60))
  var sticks =
    walls.flat_map(x => [60, height].map(z => (point(x, -1000, z), point(x, length - 1000, z))))
  sticks.push((point(walls[0] - overhang, -1000, 140), point(walls[1] + overhang, -1000, 140)))
  paper = for_lift(frame_with(sticks, sticks.size), 1)
  for i in 1..walls.size {
    (end, next) = (point(walls[i - 1], length - 1000, 60), point(walls[i], -1000, 60))
    expect paper.spot(end).x + 16 <= paper.spot(next).x
  }
}

test "a king post barn is drawn at an inch to the unit, with every tag and room for a caption" {
  (frame, lift) = (small_barn(), each(0, 2))
  paper = for_lift(frame, lift)
  expect paper.scale == 1.0 and paper.is_gabled() and paper.is_on_the_ground()
  joints = frame.joints_in(lift)
  lights = lamps.placed(paper, frame, joints)
  expect lights.spots == joints.map(joint => paper.spot(joint.at)) and lights.radius == 8
  expect tags.placed(paper, joints, lights).size == if lift == 0 { 10 } else { 11 + 6 }
}

test "no timber of any king post barn goes without its tag, and no lamp has to move" {
  frame = design.king_post_barn(each(2, 3, 8), has_doors: each(false, true))
  for lift in frame.lifts {
    (paper, joints) = (for_lift(frame, lift.id), frame.joints_in(lift.id))
    lights = lamps.placed(paper, frame, joints)
    expect tags.placed(paper, joints, lights).size == paper.timbers.size and not lights.are_crowded
  }
}

test "a lift with square shoulders leaves no room for a caption" {
  sticks = [(point(0, 0, 0), point(0, 0, 264)), (point(0, 0, 264), point(324, 0, 264))]
  expect not for_lift(frame_with(sticks, 2), 1).is_gabled()
}

test "the lamps of tenons that meet at one point don't hide each other" {
  // Two rafters, a king post, and a stub that's seen from its end. The ridge beam is borrowed.
  peak = point(162, 0, 264)
  feet = [point(0, 0, 0), point(324, 0, 0), point(162, 0, 0), point(162, 12, 264)]
  frame = frame_with(feet.map(foot => (foot, peak)) + [(peak, point(162, -99, 264))], 4)
  spots = lamps.placed(for_lift(frame, 1), frame, frame.joints).spots
  expect spots.size == 4
  for i, a in spots {
    expect (a.x - 162).abs() <= 41 and 0 < a.y + 264 <= 41
    for b in spots[..i] { expect (a.x - b.x).pow(2) + (a.y - b.y).pow(2) >= 12 * 12 }
  }
}

// No lamp touches another, or is far from its joint or off the paper.
fn expect_lamps_apart(frame: Frame) {
  paper = for_lift(frame, 1)
  lights = lamps.placed(paper, frame, frame.joints)
  (spots, radius, area) = (lights.spots, lights.radius, paper.area)
  expect spots.size == frame.joints.size and 2 <= radius <= 8
  for i, a in spots {
    home = paper.spot(frame.joints[i].at)
    expect (a.x - home.x).pow(2) + (a.y - home.y).pow(2) <= 26 * 26
    expect area.left + radius <= a.x <= area.right - radius
    expect area.top + radius <= a.y <= area.bottom - radius
    for b in spots[..i] {
      expect (a.x - b.x).pow(2) + (a.y - b.y).pow(2) > (2 * radius + 1).pow(2)
    }
  }
}

type Nearby = Int where 0 <= it <= 30
type Huddle = List<(Place, (Nearby, Nearby, Nearby))> where 1 <= it.size <= 12

test "a dozen lamps are kept apart, however close their joints are" (huddle: Huddle) {
  // With no spread, all the tenons meet at one point.
  (spread, depth) = (each(0, 1, 8), each(0, 1))
  sticks = huddle.map(((far, near)) => {
    end = point(near.0 * spread, near.1 * spread * depth, near.2 * spread)
    (point(if far.0 == end.x { -1 } else { far.0 }, far.1 * depth, far.2), end)
  })

  expect_lamps_apart(frame_with(sticks + [(point(0, 0, 0), point(0, 99, 0))], sticks.size))
}

test "the lamps of a braced bent are kept apart, however wide it is and however short its braces" {
  (span_count, span, leg) = (each(2..=6), each(144, 192, 240), each(12, 18, 24, 30, 36))

  // Each of these has its tenon at its second point, so a tie or a brace is here twice.
  var sticks = List<(Point, Point)>()
  for left in List.filled_by(span_count, i => i * span) {
    right = left + span
    for (a, b) in [
      (point(left, 0, 108), point(right, 0, 108)),
      (point(left, 0, 108 - leg), point(left + leg, 0, 108)),
      (point(right, 0, 108 - leg), point(right - leg, 0, 108)),
    ] {
      sticks.extend([(a, b), (b, a)])
    }
  }

  // The last has no tenon.
  sticks.push((point(0, 0, 0), point(0, 0, 120)))
  expect_lamps_apart(frame_with(sticks, sticks.size))
}
