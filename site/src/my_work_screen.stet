// A carpenter's own screen, made for a phone.
import ../../share/boards { Board }
import ../../share/score { Piece }
import ../../src/account
import ../../src/barns
import ./errands
import ./layout { Shell }
import ./no_barn { NoBarn }
import ./pieces { PieceList }

const shown_at_first = 6

view MyWorkScreen() at "/my-work" in Shell {
  live board = await Server.barns.board()
  live me = await Server.account.me()

  <title>"My work"</title>
  if @board is some(board) { <MyWork board={board} my_id={@me.id}/> } else { <NoBarn/> }
}

view MyWork(board: Board, my_id: Str) {
  live frame = board.frame

  <main class="flow">
    <hgroup>
      <h1>"My work"</h1>
      <p>
        "{score.lifts_up(@frame)} of {@frame.lifts.size} lifts could go up."
        if score.next_lift(@frame) is some(next) {
          " Next is " <a href="/lifts/{next}">{@frame.lifts[next].name}</a> "."
        }
      </p>
    </hgroup>
    <Errands
      id="mine"
      heading="On your sawhorses"
      pieces={errands.on_sawhorses(@frame, my_id)}
      board={board}
      empty="You have nothing to work on. Pick up a timber, or start laying one out."
    />
    <Errands
      id="to-check"
      heading="Layouts that you can check"
      pieces={errands.to_check(@frame, my_id)}
      board={board}
      empty="Nobody is waiting for your eyes."
    />
    <Errands
      id="to-fit"
      heading="Ready to test-fit"
      pieces={errands.to_fit(@frame)}
      board={board}
      empty="No cut pair is waiting."
    />
    <Errands
      id="unclaimed"
      heading="Next off the stack"
      pieces={errands.unclaimed(@frame)}
      board={board}
      empty="Someone has every timber that needs work."
    />
  </main>
}

view Errands(heading: Str, pieces: [Piece], board: Board, empty: Str, ...section) {
  var shows_all = false
  live shown = if @shows_all { pieces.size } else { min(pieces.size, shown_at_first) }

  <section ...>
    <h2>{heading}</h2>
    if pieces.is_empty() {
      <p class="muted">{empty}</p>
    } else {
      <PieceList barn_id={board.barn_id} pieces={pieces[..@shown]} names={board.names}/>
    }
    if @shown < pieces.size {
      <div class="show-all">
        <button on.click={@shows_all = true}>"Show all {pieces.size}"</button>
      </div>
    }
  </section>
}
