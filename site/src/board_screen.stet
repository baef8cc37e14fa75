// The first screen.
import ../../src/barns
import ./layout { Shell }
import ./scoreboard { Scoreboard }

view BoardScreen() at "/" in Shell {
  live board = await Server.barns.board()

  if @board is some(board) {
    <main class="dark wall-ground">
      <h1>{board.barn.name}</h1>
      <Scoreboard frame={board.frame}/>
    </main>
  } else {
    <main class="flow"><h1>"No barn is on the board yet"</h1></main>
  }
}
