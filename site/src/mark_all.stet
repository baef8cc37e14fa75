// The three buttons that lay out, check or cut a whole timber.
import ../../share/boards { Board, told_up_to }
import ../../share/frames { Timber }
import ../../share/taps { Receipt, Tap, TapKind }
import ../../src/account { Me }
import ../../src/work

pub view MarkAll(board: Board, me: Me, timber: Timber) {
  var clash: Text? = none

  // A toast would cover a phone's navigation bar, just as the carpenter moves on.
  var last_tap: (TapKind, Receipt)? = none

  fn record_all(kind: TapKind) {
    (@clash, @last_tap) = (none, none)
    receipt = await Server.work.record_all(board.version(), timber.id, kind) catch error {
      if told_up_to(error.code) is none { fail error }
      @clash = error.message
      return
    }

    @last_tap = (kind, receipt)
  }

  <div class="mark-all" role="group" aria-label="The whole timber" tabindex="-1">
    for kind in TapKind.all {
      count = Tap { timber: timber.id, kind }.offer(board.frame, me.id).size
      <button class="primary" disabled={count == 0} on.click={await record_all(kind)}>
        <b>"Mark all " <span>{kind.records.done}</span></b>
        " "
        <small>{kind.records.left(count)}</small>
      </button>
    }
    <p class="receipt success" role="status">
      if @last_tap is some((kind, receipt)) and receipt.stands_in(board.frame) {
        "You recorded {kind.records.counted(receipt.entries.size)}."
      }
    </p>
    if @clash is some(news) { <p class="alert warning" role="alert">{news}</p> }
  </div>
}
