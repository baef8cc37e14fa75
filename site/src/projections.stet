// From where a lift is seen. A projection's units are inches, and its y runs down.
import ../../share/frames { Timber }
import ../../share/joints { Point }

pub type Projection =
  | end                             // From the gable end.
  | above                           // With north at the top.
  | side(corner: Point, skew: F64)  // With the walls drawn apart, and any ridge between them.
  | whole_barn                      // From above a corner.

pub fn Projection.flatten(self, point: Point) -> (F64, F64) {
  (x, y, z) = (F64(point.x), F64(point.y), F64(point.z))
  match self {
    :end => (x, -z)
    :above => (y, x)
    :side(corner, skew) => (y - F64(corner.y) + (x - F64(corner.x)) * skew, -z)
    :whole_barn => (x * 0.8 + y * 0.9, (x - y) / 7.0 - z)
  }
}

// Whatever spans no more than this many inches is flat.
const flat = 12

// `own` has the lift's own timbers, and none that it borrows.
pub fn for_lift(own: [Timber]) -> Projection {
  ends = ends_of(own)
  (across, along, up) =
    (extent(ends, it => it.x), extent(ends, it => it.y), extent(ends, it => it.z))
  if along.size() <= flat { return :end }
  if up.size() <= flat { return :above }

  skew = wall_spacing(own, across.size()).map(spacing => {
    // Each wall begins past the end of the last, by enough for a lamp once it's all scaled down.
    gap = max(max(36, up.size() / 8), along.size() * max(2, across.size().ceil_div(spacing)) / 8)
    F64(along.size() + gap) / F64(spacing)
  }) else 0.0

  :side(Point { x: across.least, y: along.least, z: 0 }, max(skew, 5.0 / 8.0))
}

pub fn ends_of(timbers: [Timber]) -> List<Point> {
  timbers.flat_map(timber => [timber.start, timber.end])
}

data Extent { least: Int, most: Int }

fn Extent.size(self) -> Int { @most - @least }

fn extent(points: [Point], coordinate: fn(Point) -> Int) -> Extent {
  values = points.map(point => coordinate(point))
  Extent {
    least: values.min() else panic("every lift has a timber"),
    most: values.max() else panic("every lift has a timber"),
  }
}

// The least distance across the barn between two walls that would hide each other, or none if the
// lift is one wall. Between the outer two, a joist or a purlin isn't a wall, and nor is a ridge
// that's above the others.
fn wall_spacing(own: [Timber], width: Int) -> Int? {
  in_walls = own.filter(it => (it.start.x - it.end.x).abs() <= flat)
  lengthwise = in_walls.filter(it => (it.start.y - it.end.y).abs() > flat)
  walls = Map.of(lengthwise, timber => {
    members = in_walls.filter(it => (it.start.x - timber.start.x).abs() <= flat)
    (timber.start.x, extent(ends_of(members), it => it.z))
  })

  var spacings: List<Int> = [width, (walls.keys().max() else 0) - (walls.keys().min() else 0)]
  for x, heights in walls {
    for other_x, others in walls {
      shared = min(heights.most, others.most) - max(heights.least, others.least)
      if shared > flat { spacings.push(other_x - x) }
    }
  }

  // To part two that are closer than this would leave the whole drawing too small to read.
  spacings.filter(spacing => spacing > max(flat, width / 8)).min()
}
