// The first screen.
import ../../src/barns
import ./layout { Layout }

view BoardScreen() at "/" in Layout {
  live barn = await Server.barns.current()

  <h1>{@barn?.name else "No barn is on the board yet"}</h1>
  <button on.click={Server.sign_out("/")}>"Sign out"</button>
}
