import test_tabs
import server/scenarios
import ./account { signed_in }
import ./main { play }

test "a new server has no barn" with scenarios, test_tabs {
  play(() => {
    expect signed_in("admin").open_tab("/").is_visible("No barn is on the board yet")
  })
}
