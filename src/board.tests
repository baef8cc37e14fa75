// These scenes read the scoreboard back from the page.
import test_tabs { css }
import server/scenarios
import ../share/changes { brace_foot, brace_head }
import ./main { play }
import ./shop { open_shop }

with scenarios, test_tabs

test "the board counts lifts in sequence, and not those that are ready further on" {
  play(() => {
    shop = open_shop()
    for lift in [0, 2] { shop.finish(lift) }
    shop.advance([15], 7)
    tab = shop.ann.open_tab("/")
    expect tab.texts(css(".figure")) == ["1 of 3 lifts could go up"]

    // All of Bent 1 and Bay A are cut, and none of Bent 2's ten timbers is cut at every joint.
    expect tab.texts(css(".totals span")) == ["38 of 52 joints fitted", "21 of 31 timbers cut"]
    expect tab.texts(css(".lift h3")) == ["1 Bent 1", "2 Bent 2", "3 Bay A"]
    expect tab.texts(css(".lift strong")) == ["Goes up", "Stops here", "Ready, waiting"]
    expect tab.texts(css(".tally")) == ["15 of 15 fitted", "1 of 15 fitted", "22 of 22 fitted"]
    expect tab.count(css(".whole-barn .done")) == 10
  })
}

test "each half of a lamp shows how far its side has got" {
  play(() => {
    shop = open_shop()
    shop.advance([brace_foot], 3)
    shop.advance([brace_head], 5)
    shop.advance([0], 7)
    tab = shop.ann.open_tab("/")
    for lamp in [
      "[data-joint='3'] .mortise.checked",
      "[data-joint='3'] .tenon.laid_out",
      "[data-joint='4'] .mortise.cut",
      "[data-joint='4'] .tenon.checked",
      "[data-joint='0'] .fitted",
    ] {
      expect tab.count(css(lamp)) == 1
    }

    expect tab.count(css(".lift .blank")) == 2 * (52 - 3)

    // The brace's foot is on the north post, 92 inches up.
    expect tab.attribute(css("[data-joint='3']"), "transform") == "translate(0 -92)"
  })
}
