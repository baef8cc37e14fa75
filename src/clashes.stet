// Which changes someone should have seen before they acted.
import ../share/boards { Names }
import ../share/changes { Action, Entry }
import ../share/frames { Frame }
import ../share/joints { JointId, Side, Step, TimberId }
import ../share/taps { Tap }
import ../share/words

// What someone asks to do to a frame.
pub type Attempt = single(Action) | tap(Tap)

// Whether `missed`, which was saved after `by` last saw the frame, bears on what they want to do.
pub fn clashes(frame: Frame, missed: Entry, attempt: Attempt, by: Str) -> Bool {
  claim result == should_have_seen(frame, missed, attempt, by)

  match attempt {
    :single(action) => clashes_with_action(frame, missed, action, by)
    :tap(tap) => clashes_with_tap(frame, missed, tap, by)
  }
}

pub spec fn should_have_seen(frame: Frame, missed: Entry, attempt: Attempt, by: Str) -> Bool {
  match attempt {
    :single(action) => stops_action(frame, missed, action, by)
    :tap(tap) => stops_tap(frame, missed, tap, by)
  }
}

// ## A single action

fn clashes_with_action(frame: Frame, missed: Entry, action: Action, by: Str) -> Bool {
  claim result == stops_action(frame, missed, action, by)

  // People can tap faster than their own replies come. A repeat of a step is refused anyway, but
  // a second condemning would go through.
  if missed.stamp.by == by and missed.action is not :condemn(_, _) { return false }

  match action {
    :record(joint, _) | :take_back(joint, _) => touches_joint(frame, missed.action, joint)
    :hand(timber, _) | :condemn(timber, _) => touches_timber(frame, missed.action, timber)
    :move_lift(_, _) => missed.action is :move_lift(_, _)
  }
}

spec fn stops_action(frame: Frame, missed: Entry, action: Action, by: Str) -> Bool {
  is_about_the_same(frame, missed.action, action)
    and (missed.stamp.by != by or missed.action is :condemn(_, _))
}

// Whether both are about one joint, one timber or the raising order.
spec fn is_about_the_same(frame: Frame, first: Action, second: Action) -> Bool {
  match (first, second) {
    (:record(one, _) | :take_back(one, _), :record(other, _) | :take_back(other, _)) => one == other
    (:condemn(timber, _), :record(id, _) | :take_back(id, _)) => {
      frame.joints.get(id) is some(joint) and any side: Side { joint.half(side).timber == timber }
    }
    (:record(id, step) | :take_back(id, step), :hand(timber, _) | :condemn(timber, _)) => {
      frame.joints.get(id) is some(joint) and any side: Side {
        joint.half(side).timber == timber and step.side() != side.other()
      }
    }
    (:hand(one, _) | :condemn(one, _), :hand(other, _) | :condemn(other, _)) => one == other
    (:move_lift(_, _), :move_lift(_, _)) => true
    else => false
  }
}

fn touches_joint(frame: Frame, action: Action, joint: JointId) -> Bool {
  match action {
    :record(id, _) | :take_back(id, _) => id == joint
    :condemn(timber, _) => frame.joints.get(joint)?.joins(timber) == true
    :hand(_, _) | :move_lift(_, _) => false
  }
}

pub fn touches_timber(frame: Frame, action: Action, timber: TimberId) -> Bool {
  match action {
    :record(id, step) | :take_back(id, step) => {
      side = step.side() else return frame.joints[id].joins(timber)
      frame.joints[id].half(side).timber == timber
    }
    :hand(id, _) | :condemn(id, _) => id == timber
    :move_lift(_, _) => false
  }
}

// ## A tap

// Whether `missed` is at a joint that the tap would record on, or may have taken a joint out of the
// tap since `by` saw it offered.
fn clashes_with_tap(frame: Frame, missed: Entry, tap: Tap, by: Str) -> Bool {
  claim result == stops_tap(frame, missed, tap, by)

  match missed.action {
    :record(id, _) | :take_back(id, _) => {
      joint = frame.joints.get(id) else return false
      is_dropped =
        joint.side_of(tap.timber) is some(side) and drops(missed.action, tap.kind.records.on(side))
      missed.stamp.by != by and (is_dropped or tap.step_at(joint, by) is not none)
    }
    :condemn(timber, _) => {
      timber == tap.timber
        or frame.joints.any(joint => joint.joins(timber) and tap.step_at(joint, by) is not none)
    }
    :hand(_, _) | :move_lift(_, _) => false
  }
}

// Whether an action at a step's joint does that step, or takes back the one that it follows.
fn drops(action: Action, step: Step) -> Bool {
  match action {
    :record(_, done) => done == step
    :take_back(_, :laid_out(side)) => step == :checked(side)
    :take_back(_, :checked(side)) => step == :cut(side)
    else => false
  }
}

// Whatever would stop one of its steps stops a tap. So does a change that may have made it smaller.
spec fn stops_tap(frame: Frame, missed: Entry, tap: Tap, by: Str) -> Bool {
  stops_a_step = any id, joint in frame.joints {
    tap.step_at(joint, by) is some(step) and stops_action(frame, missed, :record(id, step), by)
  }

  stops_a_step or match (missed.action, tap.kind) {
    (:condemn(timber, _), _) => timber == tap.timber
    (:record(id, :laid_out(side)), :laid_out)
        | (:record(id, :checked(side)) | :take_back(id, :laid_out(side)), :checked)
        | (:record(id, :cut(side)) | :take_back(id, :checked(side)), :cut) => {
      missed.stamp.by != by and frame.joints.get(id) is some(it) and it.side_of(tap.timber) == side
    }
    else => false
  }
}

// ## Telling them

// A screen that has been asleep may have missed many changes, and the latest matter most.
const most_missed_shown = 7

// What the later person is shown.
pub fn news(frame: Frame, names: Names, missed: [Entry]) -> Text {
  claim every i, entry in missed {
    if i >= missed.size - 7 { result.contains(words.sentence(frame, names, entry)) }
  }

  // Nobody is left to think that a replacement is the stick that they worked on.
  claim every entry in missed {
    if entry.action is :condemn(_, _) { result.contains(words.sentence(frame, names, entry)) }
  }

  first_shown = max(0, missed.size - most_missed_shown)
  condemnings = missed[..first_shown].filter(entry => entry.action is :condemn(_, _))
  shown = condemnings + missed[first_shown..]
  sentences = shown.map(entry => words.sentence(frame, names, entry)).join(" ")
  "Yours wasn't saved, because this changed first: {sentences}"
}
