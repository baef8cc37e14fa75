// Scenes on the lead's Plan screen.
import test_tabs { BrowserTab, css }
import server/scenarios { becomes_true, wait }
import ./account { signed_in }
import ./main { play }
import ./shop { open_shop }

with scenarios, test_tabs

fn move_up(tab: BrowserTab, lift: Str) {
  tab.press_in("Move {lift}", "space")
  tab.press("up")
  tab.press("space")
  wait(1s)
}

test "moving a ready bent ahead raises the score on the wall" {
  play(() => {
    shop = open_shop()
    shop.finish(1)
    (tab, wall) = (shop.lead.open_tab("/plan"), shop.ann.open_tab("/wall"))
    expect tab.is_visible("In this order, 0 of 3 lifts could go up.")
    move_up(tab, "Bent 2")
    expect tab.is_visible("In this order, 1 of 3 lifts could go up.")
    expect wall.texts(css(".lift h3")) == ["1 Bent 2", "2 Bent 1", "3 Bay A"]
    expect wall.texts(css(".figure")) == ["1 of 3 lifts could go up"]
  })
}

test "a bent that's fitted but not ready says what's left to cut" {
  play(() => {
    shop = open_shop()
    shop.fit(0)
    tab = shop.lead.open_tab("/plan")
    expect tab.texts(css(".about small"))[..2]
      == ["15 of 15 fitted · 8 left to cut", "0 of 15 fitted"]
    shop.finish(0)
    expect becomes_true(5s, () => tab.texts(css(".about small"))[0] == "15 of 15 fitted")
  })
}

test "a bay that's moved ahead of its bent goes back, and the lead is told why" {
  play(() => {
    tab = open_shop().lead.open_tab("/plan")
    move_up(tab, "Bay A")
    expect tab.has_text(css("body"), "A lift can't go up before any lift that it hangs on.")
    expect tab.texts(css(".order-row b")) == ["1. Bent 1", "2. Bent 2", "3. Bay A"]
  })
}

test "a lead sets out a first barn, and then books the crane" {
  play(() => {
    tab = signed_in("admin").open_tab("/")
    tab.click("Set out a barn")
    tab.type("The new barn's name", "Sugar house")
    tab.type("King post bents", "9")
    tab.click("Set it out")
    expect tab.is_visible("A barn can have from 2 to 8 bents.")
    tab.type("King post bents", "3")
    tab.click("Set it out")
    expect tab.count(css(".lift")) == 5 and tab.is_visible("No crane is booked yet")

    wait(1s)
    tab.click("Plan")
    tab.type("Crane day", "2027-03-13")
    tab.click("Save")
    tab.visit("/")
    expect tab.is_visible("Crane in 12 days")
  })
}

test "a barn that leaves the board comes back with its work" {
  play(() => {
    shop = open_shop()
    shop.advance([0], 7)
    (as_it_was, tab) = (shop.board(), shop.lead.open_tab("/plan"))
    tab.click("Set out another")
    tab.click("Load the sample barn")
    expect becomes_true(2s, () => tab.is_visible("Hollis Farm hay barn"))
    tab.visit("/plan")
    expect tab.texts(css(".shelved b")) == ["Cider house"]
    tab.click("Put Cider house on the board")
    expect shop.board() == as_it_was
  })
}

test "a carpenter has no Plan screen" {
  play(() => {
    tab = open_shop().ann.open_tab("/")
    expect tab.texts(css("nav a")) == ["Board", "My work", "Timbers"]
    tab.visit("/plan")
    expect tab.is_visible("Only a lead can do that.")
  })
}
