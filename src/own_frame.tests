// Scenes on the board, with a frame that came from a timber list.
import test_tabs { BrowserTab, css }
import server/scenarios { kill, start }
import ../share/changes { steps_to_finish }
import ../share/joints { TimberId }
import ./barns
import ./example_lists { as_csv, cells_in, changed, low_bent, shed }
import ./main { play }
import ./screens { expect_apart, expect_to_fill, standing }
import ./shop { Shop, open_shop }
import ./work

with scenarios, test_tabs

fn Shop.marked(self, mark: Str) -> TimberId {
  @board().frame.timbers.find_where(it => it.mark == mark) else panic("no timber has that mark")
}

test "the shed is scored as it's cut and condemned, and the replay ends the same way" {
  set_time_limit(3m)
  play(() => {
    shop = open_shop()
    shop.load(shed)
    tab = shop.ann.open_tab("/")
    expect standing(tab) == "0 S1 4 to lay out S2 4 to lay out S3 2 to lay out S4 2 to lay out"
    shop.fit(0)
    expect standing(tab).starts_with("0 ") and tab.texts(css(".why")) == ["4 left to cut"]
    shop.finish(0)
    expect standing(tab) == "1 P1 4 to lay out P2 3 to lay out T1 3 to lay out B1 2 to lay out"
    for lift in 1..4 { shop.finish(lift) }
    expect standing(tab) == "4"
    shop.lead.send(Server.work.condemn(shop.version(), shop.marked("L1"), "Rot"))
    expect standing(tab) == "3 L1 2 to lay out"
    shop.lead.send(Server.work.condemn(shop.version(), shop.marked("P1"), "Rot"))
    expect standing(tab) == "1 P1 4 to lay out"

    for is_restarted in [false, true] {
      if is_restarted {
        kill()
        start([])
      }

      replay = shop.lead.open_tab("/replay")
      replay.click(css(".day:last-child"))
      expect standing(replay) == "1 P1 4 to lay out"
    }
  })
}

test "a lift with no joints of its own is drawn, and is ready once its mortises are cut" {
  play(() => {
    shop = open_shop()
    shop.load(changed(shed, [("S1", "lift", "Long sills"), ("S2", "lift", "Long sills")]))
    (tab, card) = (shop.ann.open_tab("/"), "a[href='/lifts/0']")
    expect tab.texts(css(".lift h3"))
      == ["1 Long sills", "2 Sills", "3 West bent", "4 East bent", "5 Plates"]
    expect tab.texts(css("{card} :is(.tally, .why)")) == ["0 of 0 fitted", "8 left to cut"]
    for mark in ["S1", "S2"] { expect tab.count(css("{card} [data-mark={mark}]")) == 1 }

    steps = steps_to_finish(shop.board().frame, 0)
    expect steps.size == 8 * 3
    shop.do_steps(steps[..23])
    expect standing(tab).starts_with("0 ") and tab.texts(css(".why")) == ["1 left to cut"]
    shop.do_steps(steps[23..])
    expect standing(tab).starts_with("1 ")
    tab.visit("/lifts/0")
    expect tab.is_visible("Every mortise and tenon has been cut.")
  })
}

// A timber's two ends in a drawing, as x1, y1, x2 and y2.
fn drawn(tab: BrowserTab, mark: Str) -> List<Int> {
  line = css(".timber:not(.borrowed)[data-mark='{mark}'] .face")
  ["x1", "y1", "x2", "y2"].map(name => tab.attribute(line, name)?.to_int() else never)
}

test "the shed's bents are drawn from the end, and its sills and plates from above" {
  play(() => {
    shop = open_shop()
    shop.load(shed)
    tab = shop.ann.open_tab("/")

    // The bents are 144 inches across and 108 high.
    for post in ["P2", "P4"] { expect drawn(tab, post) == [324, 0, 324, -243] }

    // The sills are 120 inches along the barn and 144 across it, and the plates 145 along.
    expect drawn(tab, "S2") == [0, 264, 220, 264] and drawn(tab, "S4") == [220, 0, 220, 264]
    expect drawn(tab, "L1") == [-24, 0, 242, 0] and drawn(tab, "L2") == [-22, 264, 242, 264]
  })
}

test "a wide, low bent shows all of its lamps and tags" {
  play(() => {
    shop = open_shop()
    shop.load(low_bent)
    tab = shop.ann.open_tab("/lifts/1")
    (width, height) = each((1280, 800), (390, 800))
    tab.resize(width, height)
    expect tab.texts(css(".tag")).sorted() == ["B1", "B2", "P1", "P2", "S1", "S2", "T1"]
    expect_apart(tab, "[data-joint], .tag rect", count: 8 + 7)
  })
}

test "a barn that's stretched and moved is still drawn whole, with its walls apart" {
  play(() => {
    shop = open_shop()
    shop.lead.send(Server.barns.load_sample(0))
    var rows = cells_in(shop.lead.send(Server.barns.download_list()).list)
    for row in 1..rows.size {
      for x in [5, 9] {
        rows[row][x] = "{2 * (rows[row][x].to_int() else never)}"
        rows[row][x + 1] = "{(rows[row][x + 1].to_int() else never) - 1000}"
      }
    }

    shop.load(as_csv(rows))
    tab = shop.ann.open_tab("/wall")
    tab.resize(1920, 1080)
    for drawing in [".whole-barn"] + List.filled_by(7, id => "a[href='/lifts/{id}'] .drawing") {
      expect_to_fill(tab, drawing)
    }

    for bay in ["A", "B", "C"] {
      expect drawn(tab, "{bay}-01")[2] + 16 < drawn(tab, "{bay}-05")[0]
    }
  })
}
