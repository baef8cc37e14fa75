// The lead's screen for the raising order, the crane's day and the shop's barns.
import icons { Icon }
import ../../src/barns
import ./barn_forms { BarnEditor, NewBarnForm }
import ./layout { Shell }
import ./raising_order { RaisingOrder }

view PlanScreen() at "/plan" in Shell {
  live board = await Server.barns.board()
  live shelved = await Server.barns.shelved()

  <title>"Plan"</title>
  if @board is some(board) {
    <main class="flow">
      <div class="with-aside">
        <div class="stack">
          <h1>"Raising order"</h1><RaisingOrder key={board.barn_id} board={board}/>
        </div>
        <aside class="stack">
          <div class="card stack">
            <h2>"This barn"</h2>
            <BarnEditor key={board.barn_id} id={board.barn_id} barn={board.barn}/>
            <button on.click={await download()}>
              <Icon name={icons.download}/>"Download its timber list"
            </button>
          </div>
          <div class="card stack">
            <h2>"Other barns"</h2>
            <p class="muted">"A barn that leaves the board keeps its work, and can be put back."</p>
            for barn in @shelved { <ShelvedBarn barn={barn}/> }
            <details><summary>"Set out another"</summary><NewBarnForm/></details>
          </div>
        </aside>
      </div>
    </main>
  } else {
    <main class="flow narrow"><h1>"Set out a barn"</h1><NewBarnForm/></main>
  }
}

fn download() {
  it = await Server.barns.download_list()
  Files.download(Files.from_bytes("{it.barn_name.trim()}.csv", "text/csv", it.list))
}

view ShelvedBarn(barn: barns.Shelved) {
  <div class="row shelved">
    <b>{barn.name}</b>
    <button
      class="small end"
      aria-label="Put {barn.name} on the board"
      on.click={await Server.barns.put_on_board(barn.id)}
    >
      "Put on the board"
    </button>
  </div>
}
