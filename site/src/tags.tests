import ../../share/changes { small_barn }
import ../../share/design
import ../../share/frames { Frame }
import ../../share/joints { LiftId }
import ./example_frames { Sticks, any_frame }
import ./papers { for_lift }

test "no tag of any lift is on a lamp or another tag" (sticks: Sticks, borrowed_count: u8) {
  frame = any_frame(sticks, borrowed_count)
  paper = for_lift(frame, 1)
  lights = lamps.placed(paper, frame, frame.joints)
  areas = placed(paper, frame.joints, lights).map(tag => tag.area)
  for i, a in areas {
    for lamp in lights.spots {
      (x, y) = (lamp.x.clamp(a.left, a.right), lamp.y.clamp(a.top, a.bottom))
      expect (lamp.x - x).pow(2) + (lamp.y - y).pow(2) >= lights.radius.pow(2)
    }

    for b in areas[..i] {
      expect a.right <= b.left or b.right <= a.left or a.bottom <= b.top or b.bottom <= a.top
    }
  }
}

fn tag_count(frame: Frame, lift: LiftId) -> Int {
  (paper, joints) = (for_lift(frame, lift), frame.joints_in(lift))
  placed(paper, joints, lamps.placed(paper, frame, joints)).size
}

test "a bent has a tag for each of its timbers, and a bay for those that it borrows too" {
  expect tag_count(small_barn(), 0) == 10 and tag_count(small_barn(), 2) == 11 + 6
}

test "no timber of any king post barn goes without its tag" {
  frame = design.king_post_barn(each(2, 3, 8), has_doors: each(false, true))
  for lift in frame.lifts {
    expect tag_count(frame, lift.id) == for_lift(frame, lift.id).timbers.size
  }
}
