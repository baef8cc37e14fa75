// Every lift, drawn in raising order.
import ../../share/frames { Frame, Lift }
import ../../share/joints { LiftId }
import ../../share/score
import ./drawings { LiftDrawing }
import ./papers

pub table Standing | label: Str {
  up               | "Goes up"
  next             | "Stops here"
  waiting          | "Ready, waiting"
  unfinished       | "Not ready"
}

pub fn standing_at(frame: Frame, place: Int) -> Standing {
  lifts_up = score.lifts_up(frame)
  if place < lifts_up { return :up }
  if place == lifts_up { return :next }
  if score.is_ready(frame, frame.order[place]) { :waiting } else { :unfinished }
}

// Why a lift isn't ready, if its count of fitted joints doesn't show that.
pub fn why_not_ready(frame: Frame, lift: LiftId) -> Text? {
  if frame.joints_in(lift).any(joint => joint.fitted is none) { return none }
  count = score.left_to_cut(frame, lift)
  if count > 0 { "{count} left to cut" } else { none }
}

// Such as "hangs on Sills, West bent and East bent", or none if it stands by itself.
pub fn hanging(frame: Frame, lift: Lift) -> Text? {
  var names = lift.hangs_on.map(id => frame.lifts[id].name)
  last = try names.pop()
  if names.is_empty() { "hangs on {last}" } else { "hangs on {names.join(", ")} and {last}" }
}

pub view LiftCards(frame: Frame) {
  for place, id in frame.order key id {
    <LiftCard frame={frame} lift={frame.lifts[id]} place={place}/>
  }
}

view LiftCard(frame: Frame, lift: Lift, place: Int) {
  live standing = standing_at(frame, place)
  live joints = frame.joints_in(lift.id)
  live holdups = if @standing is :next { score.holdups(frame, lift.id) } else { [] }
  live has_corners = lift.name.char_count() <= 6 and papers.for_lift(frame, lift.id).is_gabled()

  <a
    class="lift {@standing.name}"
    class.gabled={@has_corners}
    class.long-name={lift.name.char_count() > 14}
    href="/lifts/{lift.id}"
  >
    <div class="caption">
      <h3><span class="place">"{place + 1}"</span>" {lift.name}"</h3>
      <p>
        <strong>{@standing.label}</strong>
        <span class="tally">"{score.fitted_count(@joints)} of {@joints.size} fitted"</span>
        if why_not_ready(frame, lift.id) is some(why) { <b class="why">{why}</b> }
      </p>
    </div>
    <LiftDrawing frame={frame} lift={lift} flagged={@holdups.map(piece => piece.timber.id)}/>
  </a>
}
