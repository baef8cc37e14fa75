test "the smallest barn has two bents of 15 joints, and a bay of 22" {
  frame = king_post_barn(2, has_doors: false)
  expect frame.order.map(id => frame.lifts[id].name) == ["Bent 1", "Bent 2", "Bay A"]
  expect frame.order.map(id => frame.joints_in(id).size) == [15, 15, 22]
  expect frame.timbers.size == 10 + 10 + 11
  expect frame.timbers[4].title() == "North brace 1-05"
  expect frame.timbers[30].title() == "Ridge east brace A-11"
}

test "only the end bents get a doorway" {
  frame = king_post_barn(3, has_doors: true)
  expect frame.order.map(id => frame.joints_in(id).size) == [21, 15, 22, 21, 22]
}

// Whether the point is inside the timber's bounding box, give or take its depth.
fn is_near(point: Point, timber: Timber) -> Bool {
  (a, b, slack) = (timber.start, timber.end, timber.section.depth)
  [(point.x, a.x, b.x), (point.y, a.y, b.y), (point.z, a.z, b.z)].all(((value, one, other)) => {
    min(one, other) - slack <= value <= max(one, other) + slack
  })
}

test "every barn that can be set out hangs together" {
  frame = king_post_barn(each(2..=8), each(false, true))
  expect frame.is_sound()
    and frame.can_stand(frame.order)
    and not frame.can_stand(frame.order.reversed())
  expect frame.order == frame.lifts.map(lift => lift.id)
  expect Set.of(frame.timbers.map(timber => timber.mark)).size == frame.timbers.size
  for id, timber in frame.timbers { expect timber.id == id and frame.joints_of(id).size >= 2 }
  for id, joint in frame.joints {
    expect joint.id == id and joint.mortise.timber != joint.tenon.timber
    for timber in [frame.timbers[joint.mortise.timber], frame.timbers[joint.tenon.timber]] {
      expect is_near(joint.at, timber)
      expect timber.lift == joint.lift or frame.lifts[joint.lift].hangs_on.has(timber.lift)
    }
  }
}
