// One of a timber's joints, where a carpenter records its steps. Each step has a place of its own,
// so someone else's work can't slide a different step under a thumb.
import icons { Icon }
import widgets/dialog
import widgets/relative_time { RelativeTime }
import ../../share/boards { Board, told_up_to }
import ../../share/changes { Action }
import ../../share/joints { Joint, Side, Step }
import ../../share/refusals { Refusal }
import ../../share/step_kinds { StepKind }
import ../../src/account { Me }
import ../../src/work

pub view JointCard(board: Board, me: Me, joint: Joint, side: Side) {
  live partner = board.frame.timbers[joint.half(side.other()).timber]
  live kind = if side is :mortise { "Mortise for" } else { "Tenon into" }
  live steps = StepKind.all.map(it => it.on(side))
  var clash: Text? = none

  fn record(step: Step) {
    @clash = none
    await Server.work.record(board.version(), joint.id, step) catch error {
      if told_up_to(error.code) is none { fail error }
      @clash = error.message
    }
  }

  fn take_back(step: Step) {
    // The joint may change while the question is open.
    seen = board.version()
    question = "Take back “{step.kind().title()}”?"
    if await dialog.confirm(
      question,
      detail: "It will have to be done again.",
      accept: "Take it back",
    ) {
      await Server.work.take_back(seen, joint.id, step)
    }
  }

  <li class="joint card" data-card={joint.id} tabindex="-1">
    <div class="heading">
      <h3>
        "{@kind} " <a href="/timbers/{@partner.id}?barn={board.barn_id}">{@partner.title()}</a>
      </h3>
      <span class="badge">{board.frame.lifts[joint.lift].name}</span>
    </div>
    <ol class="steps">
      for position, step in @steps key position {
        <StepCell
          board={board}
          me={me}
          joint={joint}
          step={step}
          label="{step.kind().title()}: {@kind} {@partner.title()}"
          on.record={await record(step)}
          on.take_back={await take_back(step)}
        />
      }
    </ol>
    if @clash is some(news) { <p class="alert warning" role="alert">{news}</p> }
  </li>
}

view StepCell(board: Board, me: Me, joint: Joint, step: Step, label: Str, on.record, on.take_back) {
  <li class="step {step.kind().name}">
    if joint.stamp(step) is some(stamp) {
      <div class="done">
        <b><Icon name={icons.check}/>{step.kind().title()}</b>
        <span class="by">{board.names.name(stamp.by)}</span>
        <small><RelativeTime at={stamp.at} is_past={true}/></small>
        if is_offered(board, me, :take_back(joint.id, step)) {
          verb = if stamp.by == me.id { "Undo" } else { "Send back" }
          <button class="link" aria-label="{verb} {label}" on.click={await on.take_back()}>
            {verb}
          </button>
        }
      </div>
    } else if is_offered(board, me, :record(joint.id, step)) {
      <button class="primary" aria-label="Mark {label}" on.click={await on.record()}>
        "Mark {step.kind().done}"
      </button>
    } else {
      <div class="later">
        <b>{step.kind().title()}</b>
        <small>{why_not_yet(joint.record_refusal(step, me.id))}</small>
      </div>
    }
  </li>
}

// The server asks the same function, so the page offers just what would be allowed.
pub fn is_offered(board: Board, me: Me, action: Action) -> Bool {
  me.may_work and changes.refusal(board.frame, action, me.id, me.may_lead) is none
}

table why_not_yet(refusal: Refusal?) -> Str {
  some(:not_laid_out) => "After the layout"
  some(:own_layout)   => "Someone else has to check yours"
  some(:not_checked)  => "After the check"
  some(:not_cut)      => "Once both sides are cut"
  else                => "Not yet"
}
