import ../../share/changes { small_barn }
import ./example_frames { Sticks, any_frame, frame_with, point }

fn seen_from(y: Int, z: Int) -> Text {
  borrowed = (point(0, -900, -900), point(0, 900, 900))
  match for_lift(
    frame_with([(point(0, 50, 70), point(99, 50 + y, 70 + z)), borrowed], 1),
    1,
  ).projection {
    :end => "the end"
    :above => "above"
    else => "the side"
  }
}

test seen_from {
  12, 99   => "the end"
  -12, 0   => "the end"
  13, 12   => "above"
  -99, -12 => "above"
  13, 13   => "the side"
}

fn expect_to_fill(paper: Paper, points: [Point], share: F64) {
  (area, spots) = (paper.area, points.map(it => paper.spot(it)))
  for spot in spots {
    expect area.left + 16 <= spot.x <= area.right - 16
    expect area.top + 16 <= spot.y <= area.bottom - 16
  }

  // It's large beside a lamp, and it spans the drawing. Only a lone point can't do that.
  width = (spots.map(it => it.x).max() else never) - (spots.map(it => it.x).min() else never)
  height = (spots.map(it => it.y).max() else never) - (spots.map(it => it.y).min() else never)
  (across, down) = (area.right - area.left - 32, area.bottom - area.top - 32)
  if paper.scale >= 264.0 { return }
  expect across >= 323 or down >= 263
  expect F64(max(width, height) + 2) >= share * F64(max(across, down))
}

test "any lift and any barn is drawn whole and fills its paper" (
  sticks: Sticks,
  borrowed_count: u8,
) {
  frame = any_frame(sticks, borrowed_count)
  (paper, own) = (for_lift(frame, 1), frame.timbers.filter(it => it.lift == 1))
  expect own.all(timber => paper.timbers.has(timber))
  expect_to_fill(paper, ends_of(own), 0.75)
  expect_to_fill(for_barn(frame), ends_of(frame.timbers), 1.0)
}

test "every wall of a bay is drawn apart, however narrow, long, tall or overhung it is" {
  walls: List<Int> = each([0, 48], [-900, 900], [0, 100, 400, 500])
  (length, height, overhang) = (each(20, 144, 2000), each(140, 2400), each(0, 60))
  var sticks =
    walls.flat_map(x => [60, height].map(z => (point(x, -1000, z), point(x, length - 1000, z))))
  sticks.push((point(walls[0] - overhang, -1000, 140), point(walls[1] + overhang, -1000, 140)))
  paper = for_lift(frame_with(sticks, sticks.size), 1)
  for i in 1..walls.size {
    (end, next) = (point(walls[i - 1], length - 1000, 60), point(walls[i], -1000, 60))
    expect paper.spot(end).x + 16 <= paper.spot(next).x
  }
}

test "a king post barn is drawn at an inch to the unit, with room for a caption" {
  paper = for_lift(small_barn(), each(0, 2))
  expect paper.scale == 1.0 and paper.is_gabled() and paper.is_on_the_ground()
}

test "a lift with square shoulders leaves no room for a caption" {
  sticks = [(point(0, 0, 0), point(0, 0, 264)), (point(0, 0, 264), point(324, 0, 264))]
  expect not for_lift(frame_with(sticks, 2), 1).is_gabled()
}
