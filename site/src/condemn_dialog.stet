// Asks a lead why they're condemning a timber, and tells them what it will cost.
import widgets/dialog
import widgets/toasts
import ../../share/boards { Board, told_up_to }
import ../../share/changes { Reason }
import ../../share/frames { Frame, Timber }
import ../../share/joints { Joint, TimberId, all_steps }
import ../../share/score
import ../../share/step_kinds { StepKind }
import ../../src/work
import ./layout { Field }

pub view CondemnDialog(board: Board, timber: Timber, on.close) {
  // Work that's recorded while the lead is typing stops their next press, and they're told of it.
  var seen = board.version()

  fn condemn(reason: Reason) {
    await Server.work.condemn(@seen, timber.id, reason) catch error {
      if told_up_to(error.code) is some(revision) { @seen.revision = revision }
      fail error
    }

    toasts.show("{timber.title()} is condemned. Its replacement is ready to lay out.")
    await on.close()
  }

  <dialog.Dialog aria-label="Condemn {timber.title()}" on.close={on.close()}>
    <form on.submit={await condemn(form)}>
      <h2>"Condemn {timber.title()}?"</h2>
      <p class="cost">{cost(board.frame, timber.id)}</p>
      <p class="muted">"Its neighbors keep their cuts. This can't be undone."</p>
      <Field label="What's wrong with it?" name="reason" required autofocus autocomplete="off"/>
      <footer>
        <button type="button" on.click={on.close()}>"Keep it"</button>
        <button class="danger">"Condemn it"</button>
      </footer>
    </form>
  </dialog.Dialog>
}

fn cost(frame: Frame, timber: TimberId) -> Text {
  left = Frame { ..frame, joints: frame.joints.map(joint => joint.without_work_on(timber)) }
  fits = score.fitted_count(frame.joints) - score.fitted_count(left.joints)
  own_steps = step_count(frame.joints) - step_count(left.joints) - fits
  (now, then) = (score.lifts_up(frame), score.lifts_up(left))
  effect = if then < now { "drops from {now} to {then}" } else { "stays at {now}" }
  lost = "{own_steps.with_noun("step", "steps")} of its own and {StepKind.fitted.counted(fits)}"
  "That clears {lost}. The score {effect}."
}

fn step_count(joints: [Joint]) -> Int {
  joints.sum(joint => all_steps.count(step => joint.has(step)))
}
