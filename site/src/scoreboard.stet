// The scoreboard, which the first screen, the wall and the replay all show.
import ../../share/frames { Frame }
import ../../share/score
import ./drawings { BarnDrawing, Legend }
import ./lift_cards { LiftCards }

pub view Scoreboard(frame: Frame) {
  <div class="scoreboard">
    <div class="headline">
      <Score frame={frame}/>
      <div class="barn"><BarnDrawing frame={frame}/></div>
    </div>
    <div class="lifts"><LiftCards frame={frame}/></div>
    <Legend/>
  </div>
}

view Score(frame: Frame) {
  live cut_count = frame.timbers.count(timber => score.is_cut(frame, timber.id))

  <div class="score">
    <h2>"If the crane came this morning"</h2>
    <p class="figure" role="status">
      <b>"{score.lifts_up(frame)}"</b>
      <span>" of {frame.lifts.size} lifts " <small>"could go up"</small></span>
    </p>
    <p class="totals">
      <span>"{score.fitted_count(frame.joints)} of {frame.joints.size} joints fitted"</span>
      <span>"{@cut_count} of {frame.timbers.size} timbers cut"</span>
    </p>
  </div>
}
