// Where a point of the frame goes in a drawing. A drawing's units are inches, and its y runs down.
import ../../share/frames { Frame, Lift, Timber }
import ../../share/joints { Joint, Point }

pub data Spot { x: Int, y: Int }

pub type Projection =
  | bent                // From the gable end.
  | bay(west_end: Int)  // From the side, with the two walls drawn apart and the ridge between them.
  | whole_barn          // From above a corner.

pub fn Projection.spot(self, point: Point) -> Spot {
  Point { x, y, z } = point
  match self {
    :bent => Spot { x, y: -z }
    :bay(west_end) => Spot { x: y - west_end + x * 5 / 8 - 18, y: -z }
    :whole_barn => Spot { x: x * 4 / 5 + y * 9 / 10, y: x / 7 - y / 7 - z }
  }
}

// The middle of the longest stretch of a timber that has no joint in it.
pub fn Projection.clearest_spot(self, timber: Timber, joints: [Joint]) -> Spot {
  var stops = joints.filter(joint => joint.joins(timber.id)).map(joint => @spot(joint.at))
  stops.extend([@spot(timber.start), @spot(timber.end)])
  stops.sort_by(stop => (stop.y, stop.x))

  var best = stops[0], longest = 0
  for i in 1..stops.size {
    (a, b) = (stops[i - 1], stops[i])
    length = (a.x - b.x).abs() + (a.y - b.y).abs()
    if length > longest {
      (best, longest) = (Spot { x: (a.x + b.x) / 2, y: (a.y + b.y) / 2 }, length)
    }
  }

  // A king post's joints are on its faces, and not on its center line.
  is_upright = timber.start.x == timber.end.x and timber.start.y == timber.end.y
  if is_upright { Spot { ..best, x: @spot(timber.start).x } } else { best }
}

pub fn for_lift(frame: Frame, lift: Lift) -> Projection {
  if lift.is_bent() { return :bent }
  :bay(frame.joints_in(lift.id).map(joint => joint.at.y).min() else panic("a bay has joints"))
}

// The timbers in a lift's drawing, with the heaviest last so that they cover the others' tenons. A
// bay's drawing has the posts that it hangs on.
pub fn timbers_in(frame: Frame, lift: Lift) -> List<Timber> {
  joints = frame.joints_in(lift.id)
  frame.timbers
    .filter(timber => joints.any(joint => joint.joins(timber.id)))
    .map(timber => if timber.lift == lift.id { timber } else { clear_of_walls(timber) })
    .sorted_by(timber => (timber.section.depth, -timber.id))
}

// In a bay's drawing, only the top of a king post is shown, since its foot would cross a wall.
fn clear_of_walls(post: Timber) -> Timber {
  if post.start.z == 0 { return post }
  Timber { ..post, start: Point { ..post.start, z: (2 * post.start.z + post.end.z) / 3 } }
}
