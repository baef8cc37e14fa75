// The scoreboard as it is now, on the first screen and on the wall.
import icons { Icon }
import ../../share/boards { Board }
import ../../src/barns
import ./calendar { CraneDay }
import ./layout { Layout, Shell }
import ./no_barn { NoBarn }
import ./scoreboard { Scoreboard }

view BoardScreen() at "/" in Shell {
  live board = await Server.barns.board()

  if @board is some(board) {
    <LiveBoard board={board}>
      <a class="button small wide-only" href="/wall"><Icon name={icons.monitor}/>"Wall display"</a>
    </LiveBoard>
  } else {
    <NoBarn/>
  }
}

view WallScreen() at "/wall" in Layout {
  live board = await Server.barns.board()

  if @board is some(board) {
    <LiveBoard board={board} class="on-wall">
      <a class="button ghost icon small" href="/" aria-label="Leave the wall display">
        <Icon name={icons.x}/>
      </a>
    </LiveBoard>
  } else {
    <NoBarn/>
  }
}

view LiveBoard(board: Board, children: view(), ...main) {
  <title>{board.barn.name}</title>
  <main class="dark wall-ground" ...>
    <div class="wall-heading">
      <h1>{board.barn.name}</h1>
      <CraneDay day={board.barn.crane_day}/>
      children()
    </div>
    <Scoreboard frame={board.frame} names={board.names} latest={board.latest}/>
  </main>
}
