// The log, in a carpenter's words.
import ./boards { Names }
import ./changes { Entry }
import ./frames { Frame }
import ./joints { Joint, Side, Step }

// A whole sentence, such as "Ann cut the tenon of North brace 1-05 for North post 1-01."
pub fn sentence(frame: Frame, names: Names, entry: Entry) -> Text {
  who = names.name(entry.stamp.by)
  match entry.action {
    :record(id, step) => "{who} {step.kind().done} {subject(frame, frame.joints[id], step)}."
    :take_back(id, step) => "{who} {undoing(step)} {subject(frame, frame.joints[id], step)}."
    :hand(id, none) => "{who} put down {frame.timbers[id].title()}."
    :hand(id, some(to)) if to == entry.stamp.by => "{who} picked up {frame.timbers[id].title()}."
    :hand(id, some(to)) => "{who} handed {frame.timbers[id].title()} to {names.name(to)}."
    :condemn(id, reason) => "{who} condemned {frame.timbers[id].title()} (“{reason.trim()}”)."
    :move_lift(id, place) => "{who} made {frame.lifts[id].name} lift number {place + 1}."
  }
}

fn undoing(step: Step) -> Text { "{step.kind().undone} the {step.kind().noun} of" }

fn subject(frame: Frame, joint: Joint, step: Step) -> Text {
  (mortised, tenoned) = (frame.timbers[joint.mortise.timber], frame.timbers[joint.tenon.timber])
  match step.side() {
    some(:mortise) => "the mortise in {mortised.title()} for {tenoned.title()}"
    some(:tenon) => "the tenon of {tenoned.title()} for {mortised.title()}"
    none => "{tenoned.title()} into {mortised.title()}"
  }
}
