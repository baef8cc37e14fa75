// One timber, as a carpenter sees it at the sawhorses.
import icons { Icon }
import ../../share/boards { Board }
import ../../share/joints { TimberId }
import ../../share/score
import ../../src/account { Me }
import ../../src/history
import ./condemn_dialog { CondemnDialog }
import ./drawings { LiftDrawing }
import ./holder_bar { HolderBar }
import ./joint_card { JointCard }
import ./layout { Shell }
import ./log_list { LogList }
import ./mark_all { MarkAll }

// Every barn uses the same ids and marks, so a timber of the next one would look just like this
// one. Its barn is in the address, where it outlasts a reload.
view TimberScreen(id: TimberId, edit barn: Text? = none) at "/timbers/{id}" in Shell {
  live board = await Server.history.of_timber(id)
  live me = await Server.account.me()

  task stay_with_this_barn {
    run while @barn is none

    @barn = @board.barn_id
  }

  if @barn is some(own) and own != @board.barn_id {
    <main class="flow narrow">
      <h1>"{@board.barn.name} is on the board now"</h1>
      <p role="status">"The timber that you had open is in another barn, which keeps its work."</p>
      <a href="/timbers">"See this barn's timbers"</a>
    </main>
  } else if id < @board.frame.timbers.size {
    <TimberDetails board={@board} me={@me} id={id}/>
  } else {
    <main class="flow narrow">
      <h1>"This barn has no such timber."</h1>
      <a href="/">"Go to the board"</a>
    </main>
  }
}

view TimberDetails(board: Board, me: Me, id: TimberId) {
  live frame = board.frame
  live timber = @frame.timbers[id]
  live lift = @frame.lifts[@timber.lift]
  var is_condemning = false

  <title>{@timber.title()}</title>
  <main class="flow">
    <header>
      <hgroup>
        <h1><span class="mark">{@timber.mark}</span>" {@timber.name}"</h1>
        <p class="row">
          <span>{board.barn.name}</span>
          <a href="/lifts/{@lift.id}">{@lift.name}</a>
          <span>"{@timber.section.width} × {@timber.section.depth}"</span>
        </p>
      </hgroup>
    </header>
    <div class="with-aside">
      <div class="stack">
        // Whatever comes and goes with the work is below these, so that they keep their places.
        if me.may_work { <MarkAll board={board} me={me} timber={@timber}/> }
        <div class="row standing">
          <HolderBar board={board} me={me} timber={@timber}/>
          if @timber.is_replacement { <span class="badge warning">"Replacement stick"</span> }
          if score.next_lift(@frame) is some(next) and score.holds_up(@frame, id, next) {
            <span class="badge danger">"Holding up {@frame.lifts[next].name}"</span>
          }
        </div>
        <ul class="stack joints">
          for joint in @frame.joints_of(id) {
            side = joint.side_of(id) else continue
            <JointCard board={board} me={me} joint={joint} side={side}/>
          }
        </ul>
      </div>
      <aside class="stack">
        <div class="dark slate"><LiftDrawing frame={@frame} lift={@lift} chosen={id}/></div>
        if me.may_lead {
          <button on.click={@is_condemning = true}>
            <Icon name={icons.ban}/>"Condemn this timber…"
          </button>
        }
        <h2>"History"</h2>
        <LogList entries={board.latest} frame={@frame} names={board.names}/>
      </aside>
    </div>
  </main>
  if @is_condemning {
    <CondemnDialog board={board} timber={@timber} on.close={@is_condemning = false}/>
  }
}
