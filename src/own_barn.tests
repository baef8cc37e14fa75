// Scenes in which the barn on the board changes while a timber's screen is open.
import test_tabs { BrowserTab, css }
import server/scenarios { wait }
import ../share/changes { north_plate }
import ./barns
import ./example_lists { shed }
import ./main { play }
import ./shop { Shop, open_shop }

with scenarios, test_tabs

const laying_out = css(".mark-all button:first-child")

// The screen's heading, and then its barn and its first button's count if it offers any work.
fn shown(tab: BrowserTab) -> Text {
  wait(2s)
  if tab.count(css(".mark-all")) == 0 { expect tab.count(css("main button")) == 0 }
  tab.texts(css("h1, hgroup p > :first-child, .mark-all button:first-child small")).join(", ")
}

fn open_from_timbers(tab: BrowserTab) {
  tab.visit("/timbers")
  tab.type(css("input[type=search]"), "A-01")
  wait(2s)
  tab.click(css(".row-link"))
}

fn Shop.set_out_sugar_house(self) {
  @lead.send(Server.barns.set_out("Sugar house", none, 2, false))
}

test "a timber's screen waits for its barn, through a smaller barn, a twin and a reload" {
  play(() => {
    shop = open_shop()
    (cider_house, ann) = (shop.version().barn_id, shop.ann.open_tab("/my-work"))
    open_from_timbers(ann)
    shop.load(shed)
    expect shown(ann) == "Shed is on the board now"
    shop.set_out_sugar_house()
    expect shown(ann) == "Sugar house is on the board now"
    ann.reload()
    expect shown(ann) == "Sugar house is on the board now" and shop.version().revision == 0
    shop.lead.send(Server.barns.put_on_board(cider_house))
    expect shown(ann) == "A-01 North plate, Cider house, 4 to lay out"
  })
}

test "an address with no barn opens the board's, and then stays with it" {
  play(() => {
    shop = open_shop()
    ann = shop.ann.open_tab("/timbers/{north_plate}")
    expect shown(ann) == "A-01 North plate, Cider house, 4 to lay out"
    shop.set_out_sugar_house()
    ann.reload()
    expect shown(ann) == "Sugar house is on the board now"
    open_from_timbers(ann)
    expect shown(ann) == "A-01 North plate, Sugar house, 4 to lay out"
    ann.click(laying_out)
    expect ann.is_visible("You recorded 4 layouts.") and shop.version().revision == 4
  })
}
