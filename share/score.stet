// How far the raising could go, and what's in its way.
import ./changes { Entry }
import ./frames { Frame, Timber }
import ./joints { Half, Joint, LiftId, Side, Step, TimberId }
import ./step_kinds { StepKind }

pub fn is_ready(frame: Frame, lift: LiftId) -> Bool {
  spec is_fitted = every joint in frame.joints {
    if joint.lift == lift { joint.fitted is not none }
  }

  claim result == (is_fitted and not has_uncut_timber(frame, lift))

  not frame.joints.any(joint => {
    waits_for(frame, lift, joint, :mortise) or waits_for(frame, lift, joint, :tenon)
  })
}

// Whether a lift waits for work on this side of a joint. Nobody mortises a standing post, so a bent
// also waits for the cuts on its timbers that a bay will use.
pub fn waits_for(frame: Frame, lift: LiftId, joint: Joint, side: Side) -> Bool {
  if joint.lift == lift { joint.fitted is none } else { is_uncut_in(frame, lift, joint.half(side)) }
}

fn is_uncut_in(frame: Frame, lift: LiftId, half: Half) -> Bool {
  half.cut is none and frame.timbers.get(half.timber)?.lift == lift
}

// How many lifts could go up, one after another, if the crane came now.
pub fn lifts_up(frame: Frame) -> Size {
  claim result <= frame.order.size

  // The crane is never sent to a lift that has a joint which nobody has test-fitted.
  claim every place in 0..result {
    every joint in frame.joints {
      if joint.lift == frame.order[place] { joint.fitted is not none }
    }
  }

  // Nobody is left to cut a timber that's standing.
  claim every place in 0..result { not has_uncut_timber(frame, frame.order[place]) }

  // And the count stops for nothing else.
  claim if frame.order.get(result) is some(lift) {
    has_uncut_timber(frame, lift)
      or any joint in frame.joints { joint.lift == lift and joint.fitted is none }
  }

  frame.order.find_where(lift => not is_ready(frame, lift)) else frame.order.size
}

// One of the lift's own timbers has an uncut mortise or tenon, whichever lift that joint is in.
spec fn has_uncut_timber(frame: Frame, lift: LiftId) -> Bool {
  any joint in frame.joints {
    (joint.mortise.cut is none and frame.timbers.get(joint.mortise.timber)?.lift == lift)
      or (joint.tenon.cut is none and frame.timbers.get(joint.tenon.timber)?.lift == lift)
  }
}

// The crane is never sent on the strength of anything but a cut or a test fit, so the score can't
// be raised by taking work back, condemning a timber or handing one over.
pub proof fn only_a_cut_a_fit_or_a_new_order_gains_a_lift(frame: Frame, entry: Entry) {
  claim if changes.after(frame, entry) returns next {
    entry.action is :record(_, :cut(_) | :fitted) | :move_lift(_, _)
      or lifts_up(next) <= lifts_up(frame)
  }

  if changes.after(frame, entry) returns next and entry.action is not :record(_, :cut(_)) {
    prove every lift: LiftId {
      if has_uncut_timber(frame, lift) { has_uncut_timber(next, lift) }
    }
  }
}

pub proof fn recording_work_never_loses_a_lift(frame: Frame, entry: Entry) {
  claim if changes.after(frame, entry) returns next {
    if entry.action is :record(_, _) | :hand(_, _) { lifts_up(next) >= lifts_up(frame) }
  }

  if changes.after(frame, entry) returns next and entry.action is :record(_, _) | :hand(_, _) {
    prove every lift: LiftId {
      if has_uncut_timber(next, lift) { has_uncut_timber(frame, lift) }
    }
  }
}

// The lift at which the raising would stop, or none if the whole frame could go up.
pub fn next_lift(frame: Frame) -> LiftId? {
  claim result == frame.order.first_where(lift => not is_ready(frame, lift))

  frame.order.get(lifts_up(frame))
}

// What the score will be once the next lift is ready, since those behind it may be ready already.
pub fn lifts_up_after_next(frame: Frame) -> Size {
  claim every lift in frame.order[..result] { lift == next_lift(frame) or is_ready(frame, lift) }
  claim if frame.order.get(result) is some(lift) {
    lift != next_lift(frame) and not is_ready(frame, lift)
  }

  next = next_lift(frame)
  frame.order.find_where(lift => lift != next and not is_ready(frame, lift)) else frame.order.size
}

// What's to be done next to one side of a joint. It's none if the joint is finished, or if this
// side is only waiting for the other to be cut.
pub fn next_step(joint: Joint, side: Side) -> Step? {
  // Nobody is sent to do what's been done, or what can't be done yet.
  claim if result is some(step) {
    step.side() != side.other()
      and every by: Text { joint.record_refusal(step, by) is none | some(:own_layout) }
  }

  half = joint.half(side)
  if half.laid_out is none { return :laid_out(side) }
  if half.checked is none { return :checked(side) }
  if half.cut is none { return :cut(side) }
  is_pair_cut = joint.mortise.cut is not none and joint.tenon.cut is not none
  if is_pair_cut and joint.fitted is none { :fitted } else { none }
}

// So a lift is never held up with nothing to show for it.
pub proof fn an_open_joint_has_a_next_step(joint: Joint) {
  claim (joint.fitted is none) == any side: Side { next_step(joint, side) is not none }
}

// A timber, and the next step at each of its joints that has one.
pub data Piece { timber: Timber, steps: List<Step> }

pub fn piece(frame: Frame, timber: TimberId, joints: [Joint]) -> Piece {
  claim result.timber == frame.timbers[timber]
  claim every step: Step {
    result.steps.count(it => it == step) == joints.count(
      joint => joint.side_of(timber) is some(side) and next_step(joint, side) == step
    )
  }

  steps = joints.filter_map(joint => next_step(joint, try joint.side_of(timber)))
  Piece { timber: frame.timbers[timber], steps }
}

// A timber, and just those of its steps that this lift waits for.
pub fn piece_for(frame: Frame, timber: TimberId, lift: LiftId) -> Piece {
  claim if frame.is_well_numbered() { result.steps.is_empty() != is_to_blame(frame, timber, lift) }
  claim if frame.is_well_numbered() {
    result
      == piece(frame, timber, frame.joints.filter(it => is_to_blame_at(frame, it, timber, lift)))
  }

  piece(frame, timber, frame.joints.filter(joint => {
    joint.side_of(timber) is some(side) and waits_for(frame, lift, joint, side)
  }))
}

// The pieces that hold up a lift, beginning with those that are furthest behind.
pub fn holdups(frame: Frame, lift: LiftId) -> List<Piece> {
  // Just those that are to blame are listed, as the frame has them, and so with who has them.
  claim every it in result { frame.timbers.has(it.timber) }
  claim if frame.is_well_numbered() {
    every timber in frame.timbers {
      is_to_blame(frame, timber.id, lift) == any it in result { it.timber == timber }
    }
  }

  // Each is listed once, with the work that it needs for this lift.
  claim if frame.is_well_numbered() {
    every i, it in result {
      it == piece_for(frame, it.timber.id, lift)
        and every j in 0..i { result[j].timber.id != it.timber.id }
    }
  }

  claim every i in 1..result.size {
    result[i - 1].need() is some(before)
      and result[i].need() is some(next)
      and Int(before) <= Int(next)
  }

  frame.timbers
    .map(timber => piece_for(frame, timber.id, lift))
    .filter(it => not it.steps.is_empty())
    .sorted_by(it => (Int(it.need() else panic("it has steps")), -it.steps.size))
}

pub fn holds_up(frame: Frame, timber: TimberId, lift: LiftId) -> Bool {
  claim if frame.is_well_numbered() { result == is_to_blame(frame, timber, lift) }

  not piece_for(frame, timber, lift).steps.is_empty()
}

// In this lift, the timber has an uncut mortise or tenon, or is half of a cut pair that hasn't been
// test-fitted. Or it goes up in this lift, and has an uncut mortise or tenon anywhere.
spec fn is_to_blame(frame: Frame, timber: TimberId, lift: LiftId) -> Bool {
  any joint in frame.joints { is_to_blame_at(frame, joint, timber, lift) }
}

spec fn is_to_blame_at(frame: Frame, joint: Joint, timber: TimberId, lift: LiftId) -> Bool {
  is_uncut = (joint.mortise.timber == timber and joint.mortise.cut is none)
    or (joint.tenon.timber == timber and joint.tenon.cut is none)
  awaits_fit =
    joint.mortise.cut is not none and joint.tenon.cut is not none and joint.fitted is none
  (is_uncut and (joint.lift == lift or frame.timbers.get(timber)?.lift == lift))
    or (awaits_fit and joint.lift == lift and joint.joins(timber))
}

// The board never stops at a lift with nothing listed, or lists a piece for one that could go up.
pub proof fn only_a_ready_lift_has_no_holdups(frame: Frame, lift: LiftId) {
  require frame.is_well_numbered()
  claim if holdups(frame, lift) returns pieces { pieces.is_empty() == is_ready(frame, lift) }

  if frame.joints.first_where(joint => joint.lift == lift and joint.fitted is none) is some(open) {
    uncut = if open.mortise.cut is none { open.mortise } else { open.tenon }
    prove is_to_blame(frame, frame.timbers[uncut.timber].id, lift)
  }
}

// What the joint that's furthest behind needs, or none if the piece has no steps.
pub fn Piece.need(self) -> StepKind? {
  claim (result is none) == @steps.is_empty()
  claim if result is some(need) {
    (every step in @steps { Int(need) <= Int(step.kind()) })
      and any step in @steps { need == step.kind() }
  }

  @steps.map(step => step.kind()).min_by(kind => Int(kind))
}

pub fn is_cut(frame: Frame, timber: TimberId) -> Bool {
  frame.joints.all(joint => joint.half(joint.side_of(timber) else return true).cut is not none)
}

// How many mortises and tenons on a lift's own timbers are still to be cut.
pub fn left_to_cut(frame: Frame, lift: LiftId) -> Int {
  claim (result > 0) == has_uncut_timber(frame, lift)

  frame.joints.count(joint => is_uncut_in(frame, lift, joint.mortise))
    + frame.joints.count(joint => is_uncut_in(frame, lift, joint.tenon))
}

pub fn fitted_count(joints: [Joint]) -> Int { joints.count(joint => joint.fitted is not none) }
