// One lift's drawing, at a size to work from, and its pieces.
import extra/zoomable { Zoomable }
import ../../share/boards { Board }
import ../../share/frames { Lift }
import ../../share/joints { LiftId }
import ../../share/score
import ../../src/barns
import ./drawings { Legend, LiftDrawing }
import ./layout { Shell }
import ./pieces { PieceList }

view LiftScreen(id: LiftId) at "/lifts/{id}" in Shell {
  live board = await Server.barns.board()

  <main class="flow">
    if @board is some(board) and board.frame.lifts.get(id) is some(lift) {
      <LiftDetails board={board} lift={lift}/>
    } else {
      <h1>"This barn has no such lift."</h1>
    }
  </main>
}

view LiftDetails(board: Board, lift: Lift) {
  live frame = board.frame
  live place = @frame.order.find(lift.id) else panic("every lift is in the order")
  live joints = @frame.joints_in(lift.id)
  live holdups = score.holdups(@frame, lift.id)
  live flagged = @holdups.map(piece => piece.timber.id)
  live others = @frame.timbers
    .filter(timber => timber.lift == lift.id and not @flagged.has(timber.id))
    .map(timber => score.piece_for(@frame, timber.id, lift.id))

  <title>{lift.name}</title>
  <header>
    <hgroup>
      <h1>{lift.name}</h1>
      <p>
        "Lift {@place + 1} of {@frame.order.size} · "
        "{score.fitted_count(@joints)} of {@joints.size} joints fitted"
      </p>
    </hgroup>
    if @frame.order.get(@place - 1) is some(previous) {
      <a class="button neighbor" href="/lifts/{previous}">"← {@frame.lifts[previous].name}"</a>
    }
    if @frame.order.get(@place + 1) is some(next) {
      <a class="button neighbor" href="/lifts/{next}">"{@frame.lifts[next].name} →"</a>
    }
  </header>
  <div class="with-aside">
    <div class="dark slate">
      <Zoomable label="The drawing of {lift.name}">
        <LiftDrawing
          frame={@frame}
          lift={lift}
          flagged={if score.next_lift(@frame) == lift.id { @flagged } else { [] }}
          tagging={:tagged(board.barn_id)}
        />
      </Zoomable>
      <Legend/>
    </div>
    <aside class="stack">
      if @holdups.is_empty() and @joints.is_empty() {
        <p class="alert success">"Every mortise and tenon has been cut."</p>
      } else if @holdups.is_empty() {
        <p class="alert success">"Every joint has been test-fitted."</p>
      } else {
        <h2>"Holding it up"</h2>
        <PieceList barn_id={board.barn_id} pieces={@holdups} names={board.names} id="holdups"/>
      }
      if not @others.is_empty() {
        <h2>
          if @holdups.is_empty() { "Its pieces" } else { "Its other pieces" }
        </h2>
        <PieceList barn_id={board.barn_id} pieces={@others} names={board.names} id="cut"/>
      }
    </aside>
  </div>
}
