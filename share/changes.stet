// Every way in which a frame can change. The server saves what `after` gives, and the replay runs
// the same function over the log, so the two can't disagree.
import json { Json }
import ./allowed { is_allowed }
import ./frames { Frame, Timber }
import ./joints { Half, Joint, JointId, LiftId, Side, Stamp, Step, TimberId }
import ./refusals { Refusal }

pub type Reason = Text
  where not it.is_blank() and it.char_count() <= 200,
    "Say what's wrong with it, in up to 200 characters."

pub type Action =
  | record(JointId, Step)
  | take_back(JointId, Step)
  | hand(TimberId, Text?)  // To someone's id, or to nobody.
  | condemn(TimberId, Reason)
  | move_lift(LiftId, Size)  // To a place in the order, counting from 0.

// One line of a barn's log.
pub data Entry { stamp: Stamp, action: Action }

// The whole crew may see all of this. No mutation takes one.
pub Entry is Json

// Why the carpenter `by` may not do this, or none if they may.
pub fn refusal(frame: Frame, action: Action, by: Str, is_lead: Bool) -> Refusal? {
  claim (result is none) == is_allowed(frame, action, by, is_lead)
  claim if action is :condemn(_, _) | :move_lift(_, _) and not is_lead { result is not none }
  claim if action is :hand(_, some(to)) and to != by and not is_lead { result is not none }

  match action {
    :record(id, step) => (frame.joints.get(id) else return :unknown).record_refusal(step, by)
    :take_back(id, step) => {
      joint = frame.joints.get(id) else return :unknown
      if joint.take_back_refusal(step) is some(reason) { return reason }

      // Sending back someone else's layout is how a check fails.
      if is_lead or step is :laid_out(_) or joint.stamp(step)?.by == by { none } else { :not_yours }
    }
    :hand(id, to) => hand_refusal(frame.timbers.get(id) else return :unknown, to, by, is_lead)
    :condemn(_, _) | :move_lift(_, _) if not is_lead => :only_lead
    :condemn(id, _) => if id < frame.timbers.size { none } else { :unknown }
    :move_lift(id, place) => move_refusal(frame, id, place)
  }
}

fn hand_refusal(timber: Timber, to: Text?, by: Str, is_lead: Bool) -> Refusal? {
  if timber.holder == to { return :already_there }
  is_own = if to is some(taker) { taker == by } else { timber.holder == by }
  if is_own or is_lead { none } else { :only_lead }
}

pub fn move_refusal(frame: Frame, lift: LiftId, place: Size) -> Refusal? {
  if not frame.order.has(lift) or place >= frame.order.size { return :unknown }
  if frame.order[place] == lift { return :already_there }
  if frame.can_stand(moved(frame.order, lift, place)) { none } else { :would_not_stand }
}

pub fn moved(order: [LiftId], lift: LiftId, place: Size) -> List<LiftId> {
  // No lift is lost or raised twice, and the others stay in their order.
  claim is_permutation(result, order) and result[place] == lift
  claim all_but(lift, result) == all_but(lift, order)

  var reordered: List<LiftId> = order
  _ = reordered.remove(order.find(lift) else panic("every lift is in the order"))
  prove all_but(lift, reordered) == all_but(lift, order)
  reordered.insert(place, lift)
  reordered
}

spec fn all_but(lift: LiftId, order: [LiftId]) -> [LiftId] { order.filter(other => other != lift) }

// The frame once an entry that wasn't refused has been made.
pub fn after(take frame: Frame, entry: Entry) -> Frame {
  claim result.revision == frame.revision + 1
  claim has_same_design(frame, result)
  claim result.joints.size == frame.joints.size and is_permutation(result.order, frame.order)
  claim if entry.action is :record(id, step) { result.joints[id].stamp(step) == entry.stamp }
  claim if entry.action is :take_back(id, step) { result.joints[id].stamp(step) is none }
  claim every id, joint in frame.joints {
    match entry.action {
      :condemn(timber, _) => loses_just_its_work(joint, result.joints[id], timber)
      :record(worked_on, step) | :take_back(worked_on, step) => every other: Step {
        (id == worked_on and other == step) or result.joints[id].stamp(other) == joint.stamp(other)
      }
      else => result.joints[id] == joint
    }
  }

  claim if entry.action is :move_lift(lift, place) {
    result.order[place] == lift and all_but(lift, result.order) == all_but(lift, frame.order)
  }

  claim every id, timber in result.timbers {
    timber.holder == holder_after(frame, entry, id)
      and timber.is_replacement
        == (frame.timbers[id].is_replacement or (entry.action is :condemn(it, _) and it == id))
  }

  // No other action reorders the lifts, or gives a timber to someone else.
  claim entry.action is :move_lift(_, _) or result.order == frame.order
  claim every id, timber in result.timbers {
    if timber.holder is some(holder) and holder != entry.stamp.by {
      frame.timbers[id].holder == holder
        or (entry.action is :hand(handed, to) and handed == id and to == holder)
    }
  }

  var next = frame
  match entry.action {
    :record(id, step) => next.joints[id] = next.joints[id].with_stamp(step, entry.stamp)
    :take_back(id, step) => next.joints[id] = next.joints[id].with_stamp(step, none)
    :hand(id, to) => next.timbers[id].holder = to
    :condemn(id, _) => condemn(edit next, id)
    :move_lift(id, place) => next.order = moved(next.order, id, place)
  }

  // Laying out and cutting are done at one's own sawhorses, but a check is done at another's.
  if entry.action is :record(id, :laid_out(side) | :cut(side)) {
    worked_on = next.joints[id].half(side).timber
    if next.timbers[worked_on].holder is none { next.timbers[worked_on].holder = entry.stamp.by }
  }

  next.revision += 1
  next
}

// So no allowed action loses a lift, or puts one ahead of a lift that it hangs on.
pub proof fn an_allowed_action_keeps_a_frame_sound(frame: Frame, entry: Entry, is_lead: Bool) {
  require frame.is_sound() and refusal(frame, entry.action, entry.stamp.by, is_lead) is none
  claim if after(frame, entry) returns next { next.is_sound() }
}

// A panic would refuse it just as surely. The limit only keeps the revision from overflowing.
pub proof fn an_allowed_action_can_be_made(frame: Frame, entry: Entry, is_lead: Bool) {
  require frame.is_sound() and is_allowed(frame, entry.action, entry.stamp.by, is_lead)
  require frame.revision < 1 << 40
  claim after(frame, entry) returns _
}

fn condemn(edit frame: Frame, timber: TimberId) {
  frame.joints = frame.joints.map(joint => joint.without_work_on(timber))
  frame.timbers[timber].holder = none
  frame.timbers[timber].is_replacement = true
}

// The lifts, timbers and joints are the same, and each joint is in the same lift and joins the same
// timbers. Only the work, the order and who has what may differ.
pub spec fn has_same_design(was: Frame, now: Frame) -> Bool {
  same_timbers = now.timbers.size == was.timbers.size and every id, timber in was.timbers {
    timber
      == Timber { ..now.timbers[id], holder: timber.holder, is_replacement: timber.is_replacement }
  }

  same_joints = now.joints.size == was.joints.size and every id, joint in was.joints {
    it = now.joints[id]
    it.id == joint.id
      and it.lift == joint.lift
      and it.at == joint.at
      and it.mortise.timber == joint.mortise.timber
      and it.tenon.timber == joint.tenon.timber
  }

  now.lifts == was.lifts and same_timbers and same_joints
}

spec fn holder_after(frame: Frame, entry: Entry, timber: TimberId) -> Text? {
  holder = frame.timbers[timber].holder
  match entry.action {
    :hand(id, to) if id == timber => to
    :condemn(id, _) if id == timber => none
    :record(id, :laid_out(side) | :cut(side)) if holder is none => {
      if frame.joints.get(id)?.half(side).timber == timber { entry.stamp.by } else { none }
    }
    else => holder
  }
}

// The condemned timber's own work and the fits it shared are cleared. Everything else is kept.
spec fn loses_just_its_work(was: Joint, now: Joint, timber: TimberId) -> Bool {
  is_shared = any side: Side { was.half(side).timber == timber }
  (if is_shared { now.fitted is none } else { now.fitted == was.fitted }) and every side: Side {
    half = now.half(side)
    if was.half(side).timber == timber {
      half.timber == timber and half.laid_out is none and half.checked is none and half.cut is none
    } else {
      half == was.half(side)
    }
  }
}

// The frame as it was set out, and then changed by just these entries.
pub fn replayed(frame: Frame, entries: [Entry]) -> Frame { after_all(as_set_out(frame), entries) }

pub fn as_set_out(frame: Frame) -> Frame {
  claim has_same_design(frame, result) and result.revision == 0
  claim every joint in result.joints {
    every step: Step { not joint.has(step) }
  }

  claim every timber in result.timbers { timber.holder is none and not timber.is_replacement }

  Frame {
    lifts: frame.lifts,
    timbers: frame.timbers.map(timber => Timber { ..timber, holder: none, is_replacement: false }),
    joints: frame.joints.map(joint => {
      joint.without_work_on(joint.mortise.timber).without_work_on(joint.tenon.timber)
    }),
    order: frame.lifts.map(lift => lift.id),
  }
}

pub fn after_all(take frame: Frame, entries: [Entry]) -> Frame {
  claim has_same_design(frame, result) and result.revision == frame.revision + entries.size

  var current = frame
  for entry in entries { current = after(current, entry) }
  current
}

// The frame once these entries have been made, or none if any would be refused in its turn.
pub fn after_allowed(take frame: Frame, entries: [Entry], is_lead: Bool) -> Frame? {
  claim if result is some(now) {
    has_same_design(frame, now) and now.revision == frame.revision + entries.size
  }

  // Nothing gets through that couldn't have been done one action at a time.
  claim if result is not none { identical(result, made_in_turn(frame, entries, is_lead)) }

  // That says nothing of what's refused. This adds that a lone action gets through whenever it's
  // allowed, which the rule in src/rules.stet needs in order to be proved of State.act.
  claim if entries is [only] {
    if refusal(frame, only.action, only.stamp.by, is_lead) is none {
      identical(result, some(after(frame, only)))
    } else {
      result is none
    }
  }

  // Steps at different joints don't get in each other's way, and nothing else comes of them.
  spec are_apart = are_separate_steps(old frame, entries)
  claim if are_apart { result is some(now) and has_gained_just(frame, now, entries) }

  var current = frame
  for done, entry in entries {
    invariant has_same_design(old frame, current)
      and current.revision == (old frame).revision + done
    invariant identical(some(current), made_in_turn(old frame, entries[..done], is_lead))
    invariant if done == 0 { identical(current, old frame) }
    invariant if done == 1 {
      refusal(old frame, entries[0].action, entries[0].stamp.by, is_lead) is none
        and identical(current, after(old frame, entries[0]))
    }

    invariant if are_apart { has_gained_just(old frame, current, entries[..done]) }

    if refusal(current, entry.action, entry.stamp.by, is_lead) is not none { return none }
    current = after(current, entry)
  }

  current
}

spec fn made_in_turn(frame: Frame, entries: [Entry], is_lead: Bool) -> Frame? {
  last = entries.last() else return frame
  earlier = try made_in_turn(frame, entries[..entries.size - 1], is_lead)
  if is_allowed(earlier, last.action, last.stamp.by, is_lead) { after(earlier, last) } else { none }
}

// Each entry records a step that could be recorded now, and each is at a later joint than the last.
pub spec fn are_separate_steps(frame: Frame, entries: [Entry]) -> Bool {
  every i, entry in entries {
    entry.action is :record(id, step)
      and frame.joints.get(id) is some(joint)
      and joint.record_refusal(step, entry.stamp.by) is none
      and every earlier in 0..i { entries[earlier].action is :record(other, _) and other < id }
  }
}

// These entries' steps have been recorded, and all other work and the raising order are as they
// were.
spec fn has_gained_just(was: Frame, now: Frame, entries: [Entry]) -> Bool {
  are_recorded = every entry in entries {
    entry.action is :record(id, step) and now.joints[id].stamp(step) == entry.stamp
  }

  are_kept = every id, joint in was.joints {
    every step: Step {
      now.joints[id].stamp(step) == joint.stamp(step)
        or any entry in entries { entry.action == :record(id, step) }
    }
  }

  are_recorded and are_kept and now.order == was.order
}

// No action changes the design, so no later work can change what a replay shows of earlier days.
pub proof fn a_replay_depends_only_on_the_design(was: Frame, now: Frame) {
  require has_same_design(was, now)
  claim identical(as_set_out(was), as_set_out(now))
}

// How many of these entries had been made before this moment. A clock may have been wrong for a
// while, so this is the cut that leaves the fewest stamps on the wrong side of it.
pub fn made_before(entries: [Entry], moment: Moment) -> Size {
  // So it's exact if the stamps are in order.
  claim result == 0 or entries[result - 1].stamp.at < moment
  claim result == entries.size or entries[result].stamp.at >= moment

  var cut = 0
  var surplus = 0  // Past the cut, how many more stamps are later than are earlier.
  for position, entry in entries {
    invariant if cut == position {
      surplus == 0
    } else {
      cut < position and entries[cut].stamp.at >= moment
    }

    surplus += if entry.stamp.at < moment { -1 } else { 1 }
    if surplus <= 0 { (cut, surplus) = (position + 1, 0) }
  }

  cut
}
