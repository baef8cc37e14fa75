// One timber, as a carpenter sees it at the sawhorses.
import icons { Icon }
import ../../share/joints { TimberId }
import ../../share/score
import ../../src/account
import ../../src/history
import ./condemn_dialog { CondemnDialog }
import ./drawings { LiftDrawing }
import ./holder_bar { HolderBar }
import ./joint_card { JointCard }
import ./layout { Shell }
import ./log_list { LogList }

view TimberScreen(id: TimberId) at "/timbers/{id}" in Shell {
  live board = await Server.history.of_timber(id)
  live me = await Server.account.me()
  live frame = @board.frame
  live timber = @frame.timbers[id]
  live lift = @frame.lifts[@timber.lift]
  var is_condemning = false

  <title>{@timber.title()}</title>
  <main class="flow">
    <header>
      <hgroup>
        <h1><span class="mark">{@timber.mark}</span>" {@timber.name}"</h1>
        <p class="row">
          <a href="/lifts/{@lift.id}">{@lift.name}</a>
          <span>"{@timber.section.width} × {@timber.section.depth}"</span>
          if @timber.is_replacement { <span class="badge warning">"Replacement stick"</span> }
          if score.next_lift(@frame) is some(next) and score.holds_up(@frame, id, next) {
            <span class="badge danger">"Holding up {@frame.lifts[next].name}"</span>
          }
        </p>
      </hgroup>
      <HolderBar board={@board} me={@me} timber={@timber}/>
    </header>
    <div class="with-aside">
      <ul class="stack joints">
        for joint in @frame.joints_of(id) {
          side = joint.side_of(id) else continue
          <JointCard board={@board} me={@me} joint={joint} side={side}/>
        }
      </ul>
      <aside class="stack">
        <div class="dark slate"><LiftDrawing frame={@frame} lift={@lift} chosen={id}/></div>
        if @me.may_lead {
          <button on.click={@is_condemning = true}>
            <Icon name={icons.ban}/>"Condemn this timber…"
          </button>
        }
        <h2>"History"</h2>
        <LogList entries={@board.latest} frame={@frame} names={@board.names}/>
      </aside>
    </div>
  </main>
  if @is_condemning {
    <CondemnDialog board={@board} timber={@timber} on.close={@is_condemning = false}/>
  }
}
