// Where each timber's mark goes in a lift's drawing.
import ../../share/frames { Timber }
import ../../share/joints { Joint }
import ./lamps { Lamps, full_radius }
import ./papers { Area, Paper, Spot }

pub data Tag { timber: Timber, area: Area }

const half_height = 6

// No tag covers a lamp or another tag. A timber that has no room for one near it goes without.
pub fn placed(paper: Paper, joints: [Joint], lamps: Lamps) -> List<Tag> {
  bulbs = lamps.spots.map(spot => around(spot, lamps.radius, lamps.radius))
  var tags = List<Tag>()
  for timber in paper.timbers {
    half_width = width_of(timber.mark).ceil_div(2)
    free = spots_for(paper, timber, joints, half_width)
      .map(spot => around(moved_into(paper.area, spot, half_width), half_width, half_height))
      .first_where(area => {
        not (tags.any(tag => overlap(tag.area, area)) or bulbs.any(bulb => overlap(bulb, area)))
      })

    tags.push(Tag { timber, area: free else continue })
  }

  tags
}

// This allows for the widest of the usual fonts.
fn width_of(mark: Str) -> Int {
  var width = 2
  for c in mark.chars {
    width += match c {
      ' ' | '-' | '.' => 4
      '0'..='9' => 6
      'M' | 'W' | 'm' | 'w' | '%' | '@' => 10
      '!'..='~' => 8
      else => 11
    }
  }

  max(24, width)
}

// The best come first: along the timber, and then further and further above and below it. Last are
// the same rows to each side, far enough to clear a lamp that's on the timber.
fn spots_for(paper: Paper, timber: Timber, joints: [Joint], half_width: Int) -> List<Spot> {
  (a, b) = (paper.spot(timber.start), paper.spot(timber.end))
  along = [5, 4, 6, 3, 7, 2, 8, 1, 9].map(tenths => {
    Spot { x: a.x + (b.x - a.x) * tenths / 10, y: a.y + (b.y - a.y) * tenths / 10 }
  })

  in_line = [0, 1, -1, 2, -2].flat_map(rows => {
    along.map(spot => Spot { ..spot, y: spot.y + rows * (2 * half_height + 2) })
  })

  aside = half_width + full_radius + 2
  beside = in_line.flat_map(spot => [aside, -aside].map(by => Spot { ..spot, x: spot.x + by }))
  [clearest_spot(paper, timber, joints)] + in_line + beside
}

// The middle of the longest stretch of a timber that has no joint in it.
fn clearest_spot(paper: Paper, timber: Timber, joints: [Joint]) -> Spot {
  (start, end) = (paper.spot(timber.start), paper.spot(timber.end))
  var stops = joints.filter(joint => joint.joins(timber.id)).map(joint => paper.spot(joint.at))
  stops.extend([start, end])
  stops.sort_by(stop => stop.x * (end.x - start.x) + stop.y * (end.y - start.y))

  var best = start, longest = 0
  for i in 1..stops.size {
    (a, b) = (stops[i - 1], stops[i])
    length = (a.x - b.x).abs() + (a.y - b.y).abs()
    if length > longest {
      (best, longest) = (Spot { x: (a.x + b.x) / 2, y: (a.y + b.y) / 2 }, length)
    }
  }

  // A king post's joints are on its faces, and not on its center line.
  if start.x == end.x { Spot { ..best, x: start.x } } else { best }
}

// A tag that's wider than the drawing goes in its middle.
fn moved_into(area: Area, spot: Spot, half_width: Int) -> Spot {
  inset = min(half_width, area.width() / 2)
  Spot {
    x: spot.x.clamp(area.left + inset, area.right - inset),
    y: spot.y.clamp(area.top + half_height, area.bottom - half_height),
  }
}

fn around(spot: Spot, across: Int, down: Int) -> Area {
  Area { left: spot.x - across, top: spot.y - down, right: spot.x + across, bottom: spot.y + down }
}

fn overlap(a: Area, b: Area) -> Bool {
  a.left < b.right and b.left < a.right and a.top < b.bottom and b.top < a.bottom
}
