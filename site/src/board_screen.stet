// The first screen.
import ../../src/barns
import ./layout { Shell }

view BoardScreen() at "/" in Shell {
  live barn = await Server.barns.current()

  <main class="flow"><h1>{@barn?.name else "No barn is on the board yet"}</h1></main>
}
