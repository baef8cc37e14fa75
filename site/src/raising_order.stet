// The list in which a lead drags the lifts into order.
import extra/sortable { Sortable }
import ../../share/boards { Board }
import ../../share/changes
import ../../share/frames { Frame }
import ../../share/score
import ../../src/work
import ./drawings { LiftDrawing }
import ./lift_cards { hanging, standing_at, why_not_ready }

pub view RaisingOrder(board: Board) {
  // A dropped lift stays where it was put while the server answers.
  live moves = Server.work.move_lift.pending.map(call => (call.args.lift, call.args.place))
  live frame = with_moves(board.frame, @moves)
  live lifts = @frame.order.map(id => @frame.lifts[id])

  <p>
    <b class="order-score">
      "In this order, {score.lifts_up(@frame)} of {@lifts.size} lifts could go up."
    </b>
    <span class="muted">
      " Drag a lift to move it. It has to follow every lift that it hangs on."
    </span>
  </p>
  <Sortable
    items={@lifts}
    id={lift => lift.id}
    name={lift => lift.name}
    label="Raising order"
    on.move={Server.work.move_lift(board.version(), value.id, value.to.index)}
  >
    view row(lift) {
      place = @frame.order.find(lift.id) else return
      standing = standing_at(@frame, place)
      joints = @frame.joints_in(lift.id)
      <div class="order-row">
        <div class="thumbnail" aria-hidden="true"><LiftDrawing frame={@frame} lift={lift}/></div>
        <div class="about">
          <b>"{place + 1}. {lift.name}"</b>
          <small>
            "{score.fitted_count(joints)} of {joints.size} fitted"
            if why_not_ready(@frame, lift.id) is some(why) { " · {why}" }
            if hanging(@frame, lift) is some(words) { " · {words}" }
          </small>
        </div>
        <span
          class="badge"
          class.success={standing is :up | :waiting}
          class.danger={standing is :next}
        >
          {standing.label}
        </span>
      </div>
    }
  </Sortable>
}

fn with_moves(take frame: Frame, moves: [(Size, Size)]) -> Frame {
  var shown = frame
  for (lift, place) in moves {
    if changes.move_refusal(shown, lift, place) is none {
      shown.order = changes.moved(shown.order, lift, place)
    }
  }

  shown
}
