// The first screen.
import ../../src/barns
import ./layout { Shell }

view BoardScreen() at "/" in Shell {
  live board = await Server.barns.board()

  <main class="flow"><h1>{@board?.barn.name else "No barn is on the board yet"}</h1></main>
}
