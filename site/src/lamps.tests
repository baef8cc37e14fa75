import ../../share/changes { small_barn }
import ../../share/design
import ../../share/joints { Point }
import ./example_frames { Place, frame_with, point }
import ./papers { for_lift }

test "a king post barn's lamps are full-sized, and on their joints" {
  (frame, lift) = (small_barn(), each(0, 2))
  (paper, joints) = (for_lift(frame, lift), frame.joints_in(lift))
  lights = placed(paper, frame, joints)
  expect lights.spots == joints.map(joint => paper.spot(joint.at)) and lights.radius == 8
}

test "no lamp of any king post barn has to move" {
  frame = design.king_post_barn(each(2, 3, 8), has_doors: each(false, true))
  for lift in frame.lifts {
    expect placed(for_lift(frame, lift.id), frame, frame.joints_in(lift.id)).have_halos
  }
}

test "the lamps of tenons that meet at one point don't hide each other" {
  // Two rafters, a king post, and a stub that's seen from its end. The ridge beam is borrowed.
  peak = point(162, 0, 264)
  feet = [point(0, 0, 0), point(324, 0, 0), point(162, 0, 0), point(162, 12, 264)]
  frame = frame_with(feet.map(foot => (foot, peak)) + [(peak, point(162, -99, 264))], 4)
  spots = placed(for_lift(frame, 1), frame, frame.joints).spots
  expect spots.size == 4
  for i, a in spots {
    expect (a.x - 162).abs() <= 41 and 0 < a.y + 264 <= 41
    for b in spots[..i] { expect (a.x - b.x).pow(2) + (a.y - b.y).pow(2) >= 12 * 12 }
  }
}

// No lamp touches another, or is far from its joint or off the paper.
fn expect_lamps_apart(frame: Frame) {
  paper = for_lift(frame, 1)
  lights = placed(paper, frame, frame.joints)
  (spots, radius, area) = (lights.spots, lights.radius, paper.area)
  expect spots.size == frame.joints.size and 2 <= radius <= 8
  for i, a in spots {
    home = paper.spot(frame.joints[i].at)
    expect (a.x - home.x).pow(2) + (a.y - home.y).pow(2) <= 26 * 26
    expect area.left + radius <= a.x <= area.right - radius
    expect area.top + radius <= a.y <= area.bottom - radius
    for b in spots[..i] {
      expect (a.x - b.x).pow(2) + (a.y - b.y).pow(2) > (2 * radius + 1).pow(2)
    }
  }
}

type Nearby = Int where 0 <= it <= 30
type Huddle = List<(Place, (Nearby, Nearby, Nearby))> where 1 <= it.size <= 12

test "a dozen lamps are kept apart, however close their joints are" (huddle: Huddle) {
  // With no spread, all the tenons meet at one point.
  (spread, depth) = (each(0, 1, 8), each(0, 1))
  sticks = huddle.map(((far, near)) => {
    end = point(near.0 * spread, near.1 * spread * depth, near.2 * spread)
    (point(if far.0 == end.x { -1 } else { far.0 }, far.1 * depth, far.2), end)
  })

  expect_lamps_apart(frame_with(sticks + [(point(0, 0, 0), point(0, 99, 0))], sticks.size))
}

test "the lamps of a braced bent are kept apart, however wide it is and however short its braces" {
  (span_count, span, leg) = (each(2..=6), each(144, 192, 240), each(12, 18, 24, 30, 36))

  // Each of these has its tenon at its second point, so a tie or a brace is here twice.
  var sticks = List<(Point, Point)>()
  for left in List.filled_by(span_count, i => i * span) {
    right = left + span
    for (a, b) in [
      (point(left, 0, 108), point(right, 0, 108)),
      (point(left, 0, 108 - leg), point(left + leg, 0, 108)),
      (point(right, 0, 108 - leg), point(right - leg, 0, 108)),
    ] {
      sticks.extend([(a, b), (b, a)])
    }
  }

  // The last has no tenon.
  sticks.push((point(0, 0, 0), point(0, 0, 120)))
  expect_lamps_apart(frame_with(sticks, sticks.size))
}
