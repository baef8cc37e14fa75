// What a carpenter may do to a frame, as NOTES.md has it. changes.refusal is proved to agree with
// this, so neither may call the other.
import ./changes { Action, moved }
import ./frames { Frame }
import ./joints { Joint, Step }
import ./taps { Tap }

pub spec fn is_allowed(frame: Frame, action: Action, by: Str, is_lead: Bool) -> Bool {
  match action {
    :record(id, step) => frame.joints.get(id) is some(joint) and may_record(joint, step, by)
    :take_back(id, step) => {
      frame.joints.get(id) is some(joint) and may_take_back(joint, step, by, is_lead)
    }
    :hand(id, to) => {
      timber = frame.timbers.get(id) else return false
      timber.holder != to and (is_lead or to == by or (to is none and timber.holder == by))
    }
    :condemn(id, _) => is_lead and id < frame.timbers.size
    :move_lift(id, place) => {
      is_a_move = frame.order.has(id) and place < frame.order.size and frame.order[place] != id
      is_lead and is_a_move and frame.has_supports_first(moved(frame.order, id, place))
    }
  }
}

// Whether a tap by this carpenter records this step: it's the tap's kind of step, on one of the
// timber's own mortises or tenons, and they could record it by itself.
pub spec fn is_in_tap(tap: Tap, joint: Joint, step: Step, by: Str) -> Bool {
  match (tap.kind, step) {
    (:laid_out, :laid_out(side)) | (:checked, :checked(side)) | (:cut, :cut(side)) => {
      joint.half(side).timber == tap.timber and may_record(joint, step, by)
    }
    else => false
  }
}

spec fn may_record(joint: Joint, step: Step, by: Str) -> Bool {
  not joint.has(step) and match step {
    :laid_out(_) => true
    :checked(side) => joint.half(side).laid_out is some(layout) and layout.by != by
    :cut(side) => joint.half(side).checked is not none
    :fitted => joint.mortise.cut is not none and joint.tenon.cut is not none
  }
}

spec fn may_take_back(joint: Joint, step: Step, by: Str, is_lead: Bool) -> Bool {
  stamp = joint.stamp(step) else return false
  (is_lead or stamp.by == by or step is :laid_out(_)) and every later: Step {
    if rests_on(later, step) { not joint.has(later) }
  }
}

spec fn rests_on(later: Step, earlier: Step) -> Bool {
  match earlier {
    :laid_out(side) => later == :checked(side)
    :checked(side) => later == :cut(side)
    :cut(_) => later is :fitted
    :fitted => false
  }
}
