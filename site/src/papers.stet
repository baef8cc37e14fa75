// A lift or a barn, scaled to fit its drawing. Lamps and tags are sized in a paper's units,
// so they look the same on a frame of any size.
import ../../share/frames { Frame, Timber }
import ../../share/joints { Joint, LiftId, Point }
import ./projections { Projection, ends_of }

pub data Spot { x: Int, y: Int }
pub data Area { left: Int, top: Int, right: Int, bottom: Int }

// `area` is all that's shown, and the heaviest timbers are last so that they cover others' tenons.
pub data Paper { projection: Projection, scale: F64, area: Area, timbers: List<Timber> }

// A king post bent fills this, at an inch to the unit.
const usual_width = 324.0
const usual_height = 264.0
const room_for_a_timber = 4400  // In square units, so that two dozen fit in that.

const margin = 16  // A lamp and its halo fit in this.
const thickest = 2 * margin - 4

pub fn Paper.spot(self, point: Point) -> Spot {
  (x, y) = @projection.flatten(point)
  Spot { x: nearest(x * @scale), y: nearest(y * @scale) }
}

pub fn Paper.thickness(self, timber: Timber) -> Int {
  inches = if @projection is :above { timber.section.width } else { timber.section.depth }
  thinnest = max(@area.width(), @area.height()) / 150 + 1  // Any less wouldn't show in a card.
  min(thickest, max(thinnest, nearest(F64(inches) * @scale)))
}

fn nearest(number: F64) -> Int {
  number.round().to_int() else panic("a frame's numbers are small")
}

pub fn for_barn(frame: Frame) -> Paper {
  scaled(:whole_barn, bounds_of(:whole_barn, ends_of(frame.timbers)), 2.0, frame.timbers)
}

// It has the lift's own timbers, and the nearby part of each other one that its joints reach into.
pub fn for_lift(frame: Frame, lift: LiftId) -> Paper {
  (own, joints) = (frame.timbers.filter(it => it.lift == lift), frame.joints_in(lift))
  projection = projections.for_lift(own)
  core = bounds_of(projection, ends_of(own) + joints.map(joint => joint.at))
  reach = max(core.right - core.left, core.bottom - core.top) / 6.0
  borrowed = frame.timbers
    .filter(timber => timber.lift != lift)
    .filter_map(timber => part_near(timber, joints, reach))

  // A borrowed timber never takes more of the drawing than that, wherever the list says that it is.
  all = bounds_of(projection, ends_of(own + borrowed))
  bounds = Bounds {
    left: all.left.clamp(core.left - reach, core.left),
    top: all.top.clamp(core.top - reach, core.top),
    right: all.right.clamp(core.right, core.right + reach),
    bottom: all.bottom.clamp(core.bottom, core.bottom + reach),
  }

  // A crowded lift gets a larger paper, on which its lamps and tags are smaller.
  timbers = (own + borrowed).sorted_by(timber => (timber.section.depth, -timber.id))
  area = scaled(projection, bounds, 1.0, []).area
  crowding = F64(timbers.size * room_for_a_timber) / F64(area.width() * area.height())
  scaled(projection, bounds, max(1.0, crowding.sqrt()), timbers)
}

// The stretch of a timber that's within reach of its joints, or none if it has none of these.
fn part_near(timber: Timber, joints: [Joint], reach: F64) -> Timber? {
  (a, b) = (timber.start, timber.end)
  (x, y, z) = (b.x - a.x, b.y - a.y, b.z - a.z)
  length = F64(x * x + y * y + z * z).sqrt()
  distances = joints.filter(joint => joint.joins(timber.id)).map(joint => {
    along = (joint.at.x - a.x) * x + (joint.at.y - a.y) * y + (joint.at.z - a.z) * z
    (F64(along) / length).clamp(0.0, length)
  })

  ends = [(try distances.min()) - reach, (try distances.max()) + reach].map(distance => {
    share = (distance / length).clamp(0.0, 1.0)
    Point {
      x: a.x + nearest(F64(x) * share),
      y: a.y + nearest(F64(y) * share),
      z: a.z + nearest(F64(z) * share),
    }
  })

  Timber { ..timber, start: ends[0], end: ends[1] }
}

// In a projection's inches.
data Bounds { left: F64, top: F64, right: F64, bottom: F64 }

fn bounds_of(projection: Projection, points: [Point]) -> Bounds {
  (first_x, first_y) = projection.flatten(points[0])
  var bounds = Bounds { left: first_x, top: first_y, right: first_x, bottom: first_y }
  for point in points {
    (x, y) = projection.flatten(point)
    (bounds.left, bounds.right) = (min(bounds.left, x), max(bounds.right, x))
    (bounds.top, bounds.bottom) = (min(bounds.top, y), max(bounds.bottom, y))
  }

  bounds
}

fn scaled(projection: Projection, bounds: Bounds, size: F64, take timbers: List<Timber>) -> Paper {
  // A lone timber that's seen from its end has no width or height.
  (width, height) = (max(1.0, bounds.right - bounds.left), max(1.0, bounds.bottom - bounds.top))
  scale = size * min(usual_width / width, usual_height / height)
  area = Area {
    left: nearest(bounds.left * scale) - margin,
    top: nearest(bounds.top * scale) - margin,
    right: nearest(bounds.right * scale) + margin,
    bottom: nearest(bounds.bottom * scale) + margin,
  }

  Paper { projection, scale, area, timbers }
}

pub fn Area.width(self) -> Int { @right - @left }

pub fn Area.height(self) -> Int { @bottom - @top }

pub fn Area.view_box(self) -> Text { "{@left} {@top} {@width()} {@height()}" }

// Whether the drawing's foot is at the height of 0.
pub fn Paper.is_on_the_ground(self) -> Bool { @projection is not :above and @area.bottom == margin }

// Whether it's as tall as a bent for its width, and has nothing in the corners beside its roof.
pub fn Paper.is_gabled(self) -> Bool {
  (width, height) = (@area.width(), @area.height())
  4 * width <= 5 * height and width >= height and ends_of(@timbers).all(end => {
    spot = @spot(end)
    (inset, drop) = (min(spot.x - @area.left, @area.right - spot.x), spot.y - @area.top)
    3 * inset + 2 * drop >= width * 9 / 10 or 5 * drop >= 2 * height
  })
}
