// Where each joint's lamp goes in a lift's drawing, and how large the lamps are.
import ../../share/frames { Frame }
import ../../share/joints { Joint }
import ./papers { Area, Paper, Spot }

pub data Lamps {
  radius: Int,
  spots: List<Spot>,  // One for each joint.
  have_halos: Bool,   // They do if all have room on their own joints, at their full size.
  are_heaped: Bool,   // Some found no room even by moving and shrinking, and lie on their joints.
}

pub const full_radius = 8
const least_radius = 2
const furthest = 26  // How far a lamp may be from its joint.

// A lamp that has slid along its timber is nudged from there, so the nudges go one step past
// `furthest`. free_spot leaves out any that would end too far from the joint.
const nudge_step = 2
const longest_nudge = furthest + nudge_step

// The moves that a lamp may try, with the shortest first.
const nudges: List<Spot> = grid_of_nudges().sorted_by(it => square_length(it.x, it.y))

fn grid_of_nudges() -> List<Spot> {
  var grid = List<Spot>()
  for y in -longest_nudge..=longest_nudge by nudge_step {
    for x in -longest_nudge..=longest_nudge by nudge_step { grid.push(Spot { x, y }) }
  }

  grid
}

// The lamps are as large as they can be without touching. The work that's done never moves them.
pub fn placed(paper: Paper, frame: Frame, joints: [Joint]) -> Lamps {
  claim are_near_and_apart(result, joints.map(joint => paper.spot(joint.at)))

  homes = joints.map(joint => paper.spot(joint.at))
  far_ends = joints.map(joint => far_end(paper, frame, joint))
  gaps = List.filled_by(homes.size, i => gap_around(homes, i))

  // On a large paper, any smaller wouldn't show in a card.
  smallest = max(least_radius, max(paper.area.width(), paper.area.height()) / 500)
  var radius = full_radius
  loop {
    is_last_try = radius <= smallest
    lamps = spread(paper.area, homes, far_ends, gaps, radius, is_last_try)
    if not lamps.are_heaped or is_last_try { return lamps }
    radius -= 1
  }
}

// Each lamp is near its joint, and unless they're heaped, none touches another.
spec fn are_near_and_apart(lamps: Lamps, homes: [Spot]) -> Bool {
  lamps.spots.size == homes.size and every i, spot in lamps.spots {
    (spot.x - homes[i].x).abs() <= 26
      and (spot.y - homes[i].y).abs() <= 26
      and if not lamps.are_heaped {
        every j, other in lamps.spots {
          i == j
            or (spot.x - other.x).abs() >= 2 * lamps.radius + 2
            or (spot.y - other.y).abs() >= 2 * lamps.radius + 2
        }
      }
  }
}

fn spread(
  area: Area,
  homes: [Spot],
  far_ends: [Spot],
  gaps: [Int],
  radius: Int,
  is_last_try: Bool,
) -> Lamps {
  claim are_near_and_apart(result, homes)

  spacing = spacing_for(radius)

  // A lamp that has room stays on its joint. Those that would hide each other choose next, as for
  // two rafters that meet on a king post's center line, and those that only touch make way.
  turns =
    List.filled_by(homes.size, i => i).sorted_by(i => if gaps[i] >= spacing { -1 } else { gaps[i] })
  var found = List<Spot?>.filled(homes.size, none)
  for i in turns {
    invariant found.size == homes.size and every j, it in found {
      if it is some(spot) {
        distance(spot, homes[j]) <= furthest and every k, that in found {
          if that is some(other) and k != j { distance(spot, other) >= spacing }
        }
      }
    }

    wish = if gaps[i] < radius { toward(homes[i], far_ends[i], radius + 1) } else { homes[i] }
    found[i] = free_spot(area, found, homes[i], wish, radius)
    if found[i] is none and not is_last_try { break }
  }

  spots = List.filled_by(homes.size, i => found[i] else homes[i])
  have_halos = gaps.all(gap => gap >= spacing_for(full_radius))
  Lamps { radius, spots, have_halos, are_heaped: found.any(it => it is none) }
}

// The nearest place to `wish` that has room for a lamp and is near enough to its joint.
fn free_spot(area: Area, taken: [Spot?], home: Spot, wish: Spot, radius: Int) -> Spot? {
  claim if result is some(spot) {
    distance(spot, home) <= furthest and every it in taken {
      if it is some(other) { distance(spot, other) >= spacing_for(radius) }
    }
  }

  (spacing, halo) = (spacing_for(radius), 2 * radius)
  var near = List<Spot>()
  for i, it in taken {
    invariant every done in 0..i {
      if taken[done] is some(other) and distance(other, home) < furthest + spacing {
        near.has(other)
      }
    }

    if it is some(other) and distance(other, home) < furthest + spacing { near.push(other) }
  }

  for nudge in nudges {
    spot = Spot { x: wish.x + nudge.x, y: wish.y + nudge.y }
    is_on_paper = area.left + halo <= spot.x <= area.right - halo
      and area.top + halo <= spot.y <= area.bottom - halo
    is_near = distance(spot, home) <= furthest
      and square_length(spot.x - home.x, spot.y - home.y) <= furthest * furthest
    if is_on_paper and is_near and near.all(other => distance(spot, other) >= spacing) {
      return spot
    }
  }

  none
}

// From one lamp's center to the next, with room for their outlines.
fn spacing_for(radius: Int) -> Int { 2 * radius + 2 }

// The other end of the timber that has the tenon, along which the lamp may slide. A timber that's
// seen from its end points nowhere, so its lamp goes up or down instead.
fn far_end(paper: Paper, frame: Frame, joint: Joint) -> Spot {
  (timber, home, area) = (frame.timbers[joint.tenon.timber], paper.spot(joint.at), paper.area)
  end = paper.spot(if joint.at == timber.start { timber.end } else { timber.start })
  if end != home { return end }
  Spot { ..home, y: if home.y - area.top > area.height() / 2 { area.top } else { area.bottom } }
}

fn toward(home: Spot, goal: Spot, steps: Int) -> Spot {
  length = distance(home, goal)
  Spot {
    x: home.x + (goal.x - home.x) * steps / length,
    y: home.y + (goal.y - home.y) * steps / length,
  }
}

// How far it is to the nearest other spot.
fn gap_around(spots: [Spot], own: Int) -> Int {
  var gap = Int.max_value()
  for i, spot in spots {
    if i != own { gap = min(gap, distance(spot, spots[own])) }
  }

  gap
}

// Across or down, whichever is more, so that even the squares around two lamps are kept apart.
fn distance(a: Spot, b: Spot) -> Int { max((a.x - b.x).abs(), (a.y - b.y).abs()) }

fn square_length(x: Int, y: Int) -> Int { x * x + y * y }
