// What one carpenter could do next. Each list starts with what the crane would want first.
import ../../share/frames { Frame }
import ../../share/joints { Joint, JointId, Side, Step, TimberId }
import ../../share/score { Piece }

pub fn on_sawhorses(frame: Frame, carpenter: Str) -> List<Piece> {
  pieces_with(frame, (_, _, _) => true).filter(piece => piece.timber.holder == carpenter)
}

pub fn unclaimed(frame: Frame) -> List<Piece> {
  pieces_with(frame, (_, _, _) => true).filter(piece => piece.timber.holder is none)
}

pub fn to_check(frame: Frame, carpenter: Str) -> List<Piece> {
  pieces_with(frame, (joint, _, step) => {
    step is :checked(_) and joint.record_refusal(step, carpenter) is none
  })
}

// Each pair is listed once, under the timber that has the tenon.
pub fn to_fit(frame: Frame) -> List<Piece> {
  pieces_with(frame, (_, side, step) => step is :fitted and side is :tenon)
}

fn pieces_with(frame: Frame, is_wanted: fn(Joint, Side, Step) -> Bool) -> List<Piece> {
  var steps = Map<TimberId, List<Step>>()
  for (id, side) in most_urgent_first(frame) {
    joint = frame.joints[id]
    step = score.next_step(joint, side) else continue
    if is_wanted(joint, side, step) { steps.get_or_insert(joint.half(side).timber, []).push(step) }
  }

  steps.map((id, its_steps) => Piece { timber: frame.timbers[id], steps: its_steps })
}

// Every mortise and tenon, by the first lift that waits for it. Those that are finished come last.
fn most_urgent_first(frame: Frame) -> List<(JointId, Side)> {
  halves = frame.joints.flat_map(joint => Side.all.map(side => {
    place = frame.order.find_where(lift => score.waits_for(frame, lift, joint, side))
    (place else frame.order.size, joint.id, side)
  }))

  halves.sorted_by(((place, _, _)) => place).map(((_, id, side)) => (id, side))
}
