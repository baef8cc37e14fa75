// The scoreboard, which the first screen, the wall and the replay all show.
import ../../share/boards { Names }
import ../../share/changes { Entry }
import ../../share/frames { Frame }
import ../../share/joints { LiftId }
import ../../share/score
import ./drawings { BarnDrawing, Legend }
import ./lift_cards { LiftCards }
import ./log_list { LogList }
import ./pieces { PieceList }

// The wall can't scroll, and has room for this many.
const most_holdups_shown = 6
const page_time = 10s

// Nobody can press a link on the wall, so there the holdups turn by themselves.
pub view Scoreboard(
  barn_id: Str,
  frame: Frame,
  names: Names,
  latest: [Entry],
  question: Str = "If the crane came this morning",
  is_on_wall: Bool = false,
) {
  // On a wide screen, the lifts and the latest work share two rows, or more to keep to eight
  // across. Four lifts in a row would leave the latest work alone in the second.
  live rows = max(2, (frame.lifts.size + 1).ceil_div(8))
  live columns = if frame.lifts.size == 4 {
    3
  } else {
    max(4, (frame.lifts.size + 1).ceil_div(@rows))
  }

  <div
    class="scoreboard"
    class.shrunk={@rows > 2 and is_on_wall}
    class.scrolled={@rows > 2 and not is_on_wall}
  >
    <div class="headline">
      <Score frame={frame} question={question}/>
      <div class="barn">
        <BarnDrawing frame={frame} raised={frame.order[..score.lifts_up(frame)]}/>
      </div>
      <div class="holdups">
        if score.next_lift(frame) is some(next) {
          <Holdups
            key={next}
            barn_id={barn_id}
            frame={frame}
            lift={next}
            names={names}
            is_on_wall={is_on_wall}
          />
        } else {
          <h2 class="all-ready">"Ready for raising day"</h2>
          <p>"Every joint has been test-fitted. Someone go and cut the wetting bush."</p>
        }
      </div>
    </div>
    <div class="lifts" style.--columns={@columns}>
      <LiftCards frame={frame}/>
      <div class="latest">
        <h2>"Latest"</h2><LogList entries={latest} frame={frame} names={names}/>
      </div>
    </div>
    <Legend/>
  </div>
}

view Score(frame: Frame, question: Str) {
  live lifts_up = score.lifts_up(frame)
  live cut_count = frame.timbers.count(timber => score.is_cut(frame, timber.id))

  <div class="score">
    <h2>{question}</h2>
    <p class="figure" role="status">
      <b class.zero={@lifts_up == 0}>"{@lifts_up}"</b>
      <span>" of {frame.lifts.size} lifts " <small>"could go up"</small></span>
    </p>
    <p class="totals">
      <span>"{score.fitted_count(frame.joints)} of {frame.joints.size} joints fitted"</span>
      <span>"{@cut_count} of {frame.timbers.size} timbers cut"</span>
    </p>
  </div>
}

view Holdups(barn_id: Str, frame: Frame, lift: LiftId, names: Names, is_on_wall: Bool) {
  var page = 0
  live holdups = score.holdups(frame, lift)
  live page_count = @holdups.size.ceil_div(most_holdups_shown)

  // The list may have shrunk since the last turn. A lift that isn't ready has at least one page.
  live first = min(@page, @page_count - 1) * most_holdups_shown
  live end = min(@first + most_holdups_shown, @holdups.size)

  task turn_pages {
    run while is_on_wall and @page_count > 1

    @page = 0
    loop {
      await sleep(page_time)
      @page = if @page + 1 < @page_count { @page + 1 } else { 0 }
    }
  }

  <div class="holdups-heading">
    <h2>"{@holdups.size.with_noun("piece", "pieces")} holding up {frame.lifts[lift].name}"</h2>
    <p>"Finish it and the score is {score.lifts_up_after_next(frame)}"</p>
    if is_on_wall and @page_count > 1 {
      <p class="showing">
        "Showing {@first + 1}"
        if @end > @first + 1 { " to {@end}" }
        " of {@holdups.size}"
      </p>
    } else if @page_count > 1 {
      <a href="/lifts/{lift}">"{@holdups.size - @end} more not shown"</a>
    }
  </div>
  <PieceList barn_id={barn_id} pieces={@holdups[@first..@end]} names={names}/>
}
