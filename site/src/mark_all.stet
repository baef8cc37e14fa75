// The three buttons that lay out, check or cut a whole timber.
import ../../share/boards { Board, told_up_to }
import ../../share/frames { Timber }
import ../../share/taps { Receipt, StepKind, Tap }
import ../../src/account { Me }
import ../../src/work

pub view MarkAll(board: Board, me: Me, timber: Timber) {
  var clash: Text? = none

  // A toast would cover a phone's navigation bar, just as the carpenter moves on.
  var last_tap: (StepKind, Receipt)? = none

  fn record_all(kind: StepKind) {
    (@clash, @last_tap) = (none, none)
    receipt = await Server.work.record_all(board.version(), timber.id, kind) catch error {
      if told_up_to(error.code) is none { fail error }
      @clash = error.message
      return
    }

    @last_tap = (kind, receipt)
  }

  <div class="mark-all" role="group" aria-label="The whole timber" tabindex="-1">
    for kind in StepKind.all {
      count = Tap { timber: timber.id, kind }.offer(board.frame, me.id).size
      <button class="primary" disabled={count == 0} on.click={await record_all(kind)}>
        <b>"Mark all " <span>{kind.label}</span></b>
        " "
        <small>"{count} to {verb(kind)}"</small>
      </button>
    }
    <p class="receipt success" role="status">
      if @last_tap is some((kind, receipt)) and receipt.stands_in(board.frame) {
        "You recorded {recorded(kind, receipt.entries.size)}."
      }
    </p>
    if @clash is some(news) { <p class="alert warning" role="alert">{news}</p> }
  </div>
}

table verb(kind: StepKind) -> Str {
  :laid_out => "lay out"
  :checked  => "check"
  :cut      => "cut"
}

fn recorded(kind: StepKind, count: Size) -> Text {
  match kind {
    :laid_out => count.with_noun("layout", "layouts")
    :checked => count.with_noun("check", "checks")
    :cut => count.with_noun("cut", "cuts")
  }
}
