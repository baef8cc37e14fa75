// The scoreboard as it is now, on the first screen and on the wall.
import icons { Icon }
import ../../share/boards { Board }
import ../../src/barns
import ./calendar { CraneDay }
import ./layout { Layout, Shell }
import ./no_barn { NoBarn }
import ./scoreboard { Scoreboard }

view BoardScreen() at "/" in Shell {
  live board = await Server.barns.board()

  if @board is some(board) {
    <LiveBoard board={board}>
      <a class="button small wide-only" href="/wall"><Icon name={icons.monitor}/>"Wall display"</a>
    </LiveBoard>
  } else {
    <NoBarn/>
  }
}

view WallScreen() at "/wall" in Layout {
  live board = await Server.barns.board()

  if @board is some(board) {
    <LiveBoard key={board.barn_id} board={board} is_on_wall={true}>
      <a class="button ghost icon small" href="/" aria-label="Leave the wall display">
        <Icon name={icons.x}/>
      </a>
    </LiveBoard>
  } else {
    <NoBarn/>
  }
}

view LiveBoard(board: Board, children: view(), is_on_wall: Bool = false) {
  <title>{board.barn.name}</title>
  <main class="dark wall-ground" class.on-wall={is_on_wall}>
    <div class="wall-heading">
      <h1>{board.barn.name}</h1>
      <CraneDay day={board.barn.crane_day}/>
      children()
    </div>
    <Scoreboard
      barn_id={board.barn_id}
      frame={board.frame}
      names={board.names}
      latest={board.latest}
      is_on_wall={is_on_wall}
    />
  </main>
}
