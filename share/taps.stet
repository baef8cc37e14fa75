// One tap that lays out, checks or cuts a whole timber. It's logged as the single steps that it
// stands for, so the history, the replay and taking back treat them like any others.
import ./allowed { is_in_tap }
import ./changes { Action, Entry }
import ./frames { Frame }
import ./joints { Joint, Stamp, Step, TimberId }
import ./step_kinds { StepKind }

// The kinds of step that a call may name in a tap. A test fit is of a pair, so no tap records one.
pub table TapKind | records: StepKind {
  laid_out        | :laid_out
  checked         | :checked
  cut             | :cut
}

pub data Tap { timber: TimberId, kind: TapKind }

// What a tap by this carpenter would record at a joint, if anything.
pub fn Tap.step_at(self, joint: Joint, by: Str) -> Step? {
  claim if joint.mortise.timber != joint.tenon.timber {
    every step: Step { (result == step) == is_in_tap(self, joint, step, by) }
  }

  step = @kind.records.on(try joint.side_of(@timber))
  if joint.record_refusal(step, by) is none { step } else { none }
}

// The steps that its button counts.
pub fn Tap.offer(self, frame: Frame, by: Str) -> List<Action> {
  claim every action in result {
    action is :record(id, step)
      and frame.joints.get(id) is some(joint)
      and @step_at(joint, by) == step
  }

  claim every id, joint in frame.joints {
    if @step_at(joint, by) is some(step) { result.has(:record(id, step)) }
  }

  var steps = List<Action>()
  for id, joint in frame.joints {
    step = @step_at(joint, by) else continue
    steps.push(:record(id, step))
  }

  steps
}

// What it adds to the log, which is each of the `counted` steps that's still ready.
pub fn Tap.entries(self, frame: Frame, counted: [Action], stamp: Stamp) -> List<Entry> {
  claim every entry in result {
    entry.stamp == stamp
      and counted.has(entry.action)
      and entry.action is :record(id, step)
      and frame.joints.get(id) is some(joint)
      and @step_at(joint, stamp.by) == step
  }

  claim every id, joint in frame.joints {
    if @step_at(joint, stamp.by) is some(step) and counted.has(:record(id, step)) {
      any entry in result { entry.action == :record(id, step) }
    }
  }

  claim changes.are_separate_steps(frame, result)

  var entries = List<Entry>()
  for id, joint in frame.joints {
    step = @step_at(joint, stamp.by) else continue
    if counted.has(:record(id, step)) { entries.push(Entry { stamp, action: :record(id, step) }) }
  }

  entries
}

// What a tap recorded, and the revision that this brought the frame to.
pub data Receipt { entries: List<Entry>, revision: Size }

// Whether none of its steps has been cleared or taken back. One that has been done again since has
// another stamp.
pub fn Receipt.stands_in(self, frame: Frame) -> Bool {
  // A screen may not have caught up with the tap.
  frame.revision < @revision or @entries.all(entry => {
    entry.action is :record(id, step) and frame.joints[id].stamp(step) == entry.stamp
  })
}
