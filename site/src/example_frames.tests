// Made-up frames, for the tests of papers, lamps and tags.
import ../../share/frames { Frame, Lift, Section, Timber }
import ../../share/joints { Half, Joint, Point }

pub fn point(x: Int, y: Int, z: Int) -> Point { Point { x, y, z } }

// The first `own_count` timbers are Lift 1's, and each has a tenon into the next, of either lift.
pub fn frame_with(sticks: [(Point, Point)], own_count: Int) -> Frame {
  timbers = List.filled_by(sticks.size, id => {
    (lift, section) = (if id < own_count { 1 } else { 0 }, Section { width: 6, depth: 8 })
    mark = "WMWM-{id.zero_pad(3)}"
    Timber { id, lift, mark, name: "Stick", section, start: sticks[id].0, end: sticks[id].1 }
  })

  joints = List.filled_by(min(own_count, sticks.size - 1), id => {
    Joint {
      id,
      lift: 1,
      at: sticks[id].1,
      mortise: Half { timber: id + 1 },
      tenon: Half { timber: id },
    }
  })

  lifts = [Lift { id: 0, name: "Under" }, Lift { id: 1, name: "Over", hangs_on: [0] }]
  Frame { lifts, timbers, joints, order: [0, 1] }
}

pub type Inches = Int where -2400 <= it <= 2400
pub type Place = (Inches, Inches, Inches)
pub type Sticks = List<(Place, Place)> where 1 <= it.size <= 12

// Any frame that a list could have. Lift 1 has at least one of its timbers.
pub fn any_frame(sticks: Sticks, borrowed_count: u8) -> Frame {
  ends = sticks.map(((a, b)) => {
    // A list can't have a timber with no length.
    (point(a.0, a.1, a.2), point(b.0, b.1, b.2 + if a == b { 1 } else { 0 }))
  })

  frame_with(ends, sticks.size - borrowed_count % sticks.size)
}
