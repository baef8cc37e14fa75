// These scenes read back the screens from which a carpenter finds a timber.
import test_tabs { css }
import server/scenarios { wait }
import ../share/changes { brace_foot, brace_head, north_brace }
import ./main { play }
import ./shop { open_shop }

with scenarios, test_tabs

test "a lift's screen parts the holdups from what's cut, and a mark leads to its timber" {
  play(() => {
    shop = open_shop()
    shop.advance([0, 1, 2, 5, 6, 7, 8, 9, 10, 11, 12, 13, 14, brace_head], 7)
    shop.advance([brace_foot], 5)
    tab = shop.ann.open_tab("/lifts/0")
    expect tab.texts(css("hgroup p")) == ["Lift 1 of 3 · 14 of 15 joints fitted"]
    expect tab.texts(css("#holdups b")) == ["North brace"] and tab.count(css("#cut li")) == 9
    expect tab.count(css(".drawing .done")) == 9
    tab.click(css(".drawing a", text: "1-05"))
    expect tab.address() == "/timbers/{north_brace}"
    tab.visit("/lifts/3")
    expect tab.is_visible("This barn has no such lift.")
  })
}

test "the cut list says what each timber needs, and finds one by its mark" {
  play(() => {
    shop = open_shop()
    shop.advance([brace_head], 7)
    shop.advance([brace_foot], 2)
    tab = shop.bo.open_tab("/timbers")
    tab.type(css("input[type=search]"), "1-05")
    wait(1s)
    expect tab.texts(css("tbody tr > *"))
      == ["1-05 North brace", "Bent 1", "A check", "ann", "1 of 2"]
  })
}
