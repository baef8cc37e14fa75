// Which changes someone should have seen before they acted.
import ../share/changes { Action, Entry }
import ../share/frames { Frame }
import ../share/joints { JointId, TimberId }

// Whether `missed`, which was saved after `by` last saw the frame, bears on what they want to do.
pub fn clashes(frame: Frame, missed: Entry, action: Action, by: Str) -> Bool {
  // People can tap faster than their own replies come. A repeat of a step is refused anyway, but
  // a second condemning would go through.
  if missed.stamp.by == by and missed.action is not :condemn(_, _) { return false }

  match action {
    :record(joint, _) | :take_back(joint, _) => touches_joint(frame, missed.action, joint)
    :hand(timber, _) | :condemn(timber, _) => touches_timber(frame, missed.action, timber)
    :move_lift(_, _) => missed.action is :move_lift(_, _)
  }
}

fn touches_joint(frame: Frame, action: Action, joint: JointId) -> Bool {
  match action {
    :record(id, _) | :take_back(id, _) => id == joint
    :condemn(timber, _) => frame.joints.get(joint)?.joins(timber) == true
    :hand(_, _) | :move_lift(_, _) => false
  }
}

pub fn touches_timber(frame: Frame, action: Action, timber: TimberId) -> Bool {
  match action {
    :record(id, step) | :take_back(id, step) => {
      side = frame.joints[id].side_of(timber) else return false
      step is :fitted or step.side() == side
    }
    :hand(id, _) | :condemn(id, _) => id == timber
    :move_lift(_, _) => false
  }
}
