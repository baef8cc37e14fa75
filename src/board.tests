// These scenes read the score and the holdups back from the board.
import test_tabs { BrowserTab, css }
import server/scenarios { kill, start, wait }
import ../share/changes { north_plate, north_post, plate_west, steps_to_finish }
import ../share/joints { TimberId }
import ./account { signed_in }
import ./example_lists { changed, shed }
import ./main { play }
import ./screens { figure, standing }
import ./shop { Shop, open_shop }
import ./work

with scenarios, test_tabs

test "the board counts lifts in sequence, and not those that are ready further on" {
  play(() => {
    shop = open_shop()
    for lift in [0, 2] { shop.finish(lift) }
    shop.advance([15], 7)
    tab = shop.ann.open_tab("/")
    expect tab.texts(css(".figure")) == ["1 of 3 lifts could go up"]

    // All of Bent 1 and Bay A are cut, and none of Bent 2's ten timbers is cut at every joint.
    expect tab.texts(css(".totals span")) == ["38 of 52 joints fitted", "21 of 31 timbers cut"]
    expect tab.texts(css(".lift h3")) == ["1 Bent 1", "2 Bent 2", "3 Bay A"]
    expect tab.texts(css(".lift strong")) == ["Goes up", "Stops here", "Ready, waiting"]
    expect tab.texts(css(".tally")) == ["15 of 15 fitted", "1 of 15 fitted", "22 of 22 fitted"]
    expect tab.count(css(".whole-barn .done")) == 10
  })
}

fn settled_figure(tab: BrowserTab) -> Text {
  wait(2s)
  figure(tab)
}

fn holdups(tab: BrowserTab) -> List<Text> { tab.texts(css(".holdups .mark, .holdups small")) }

test "a fitted bent is held up by its posts until the bay's mortises are cut" {
  set_time_limit(3m)
  play(() => {
    shop = open_shop()
    for bent in 0..2 { shop.fit(bent) }
    tab = shop.ann.open_tab("/")
    expect settled_figure(tab) == "0" and tab.is_visible("Finish it and the score is 1")
    expect tab.texts(css(".tally")) == ["15 of 15 fitted", "15 of 15 fitted", "0 of 22 fitted"]
    expect tab.texts(css(".lift strong")) == ["Stops here", "Not ready", "Not ready"]
    expect tab.texts(css(".why")) == ["8 left to cut", "8 left to cut"]
    expect holdups(tab) == ["1-01", "3 to lay out", "1-02", "3 to lay out", "1-04", "2 to lay out"]

    // Three timbers of each bent are drawn as uncut, and Bent 1's are red.
    expect tab.count(css(".lift .done")) == 14 and tab.count(css(".flagged")) == 3

    mortising = steps_to_finish(shop.board().frame, 0)
    expect mortising.size == 8 * 3
    for step in mortising {
      expect settled_figure(tab) == "0"
      shop.do_steps([step])
    }

    expect settled_figure(tab) == "1" and tab.count(css(".zero")) == 0
    shop.finish(1)
    expect settled_figure(tab) == "2" and tab.is_visible("11 pieces holding up Bay A")
    expect tab.count(css(".why")) == 0

    shop.ann.send(Server.work.take_back(shop.version(), plate_west, :cut(:mortise)))
    expect settled_figure(tab) == "0" and tab.is_visible("Finish it and the score is 2")
    expect holdups(tab) == ["1-01", "1 to cut"] and tab.texts(css(".why")) == ["1 left to cut"]
    expect shop.bo.open_tab("/lifts/2").texts(css("#holdups .mark")).count(it => it == "1-01") == 1
    expect shop.bo.open_tab("/timbers/{north_post}").is_visible("Holding up Bent 1")

    shop.finish(2)
    expect settled_figure(tab) == "3"
    shop.lead.send(Server.work.condemn(shop.version(), north_plate, "Rot"))
    expect settled_figure(tab) == "2"
  })
}

fn Shop.marked(self, mark: Str) -> TimberId {
  @board().frame.timbers.find_where(it => it.mark == mark) else panic("no timber has that mark")
}

test "the shed is scored as it's cut and condemned, and the replay ends the same way" {
  set_time_limit(3m)
  play(() => {
    shop = open_shop()
    shop.load(shed)
    tab = shop.ann.open_tab("/")
    expect standing(tab) == "0 S1 4 to lay out S2 4 to lay out S3 2 to lay out S4 2 to lay out"
    shop.fit(0)
    expect standing(tab).starts_with("0 ") and tab.texts(css(".why")) == ["4 left to cut"]
    shop.finish(0)
    expect standing(tab) == "1 P1 4 to lay out P2 3 to lay out T1 3 to lay out B1 2 to lay out"
    for lift in 1..4 { shop.finish(lift) }
    expect standing(tab) == "4"
    shop.lead.send(Server.work.condemn(shop.version(), shop.marked("L1"), "Rot"))
    expect standing(tab) == "3 L1 2 to lay out"
    shop.lead.send(Server.work.condemn(shop.version(), shop.marked("P1"), "Rot"))
    expect standing(tab) == "1 P1 4 to lay out"

    for is_restarted in [false, true] {
      if is_restarted {
        kill()
        start([])
      }

      replay = shop.lead.open_tab("/replay")
      replay.click(css(".day:last-child"))
      expect standing(replay) == "1 P1 4 to lay out"
    }
  })
}

test "a lift with no joints of its own is drawn, and is ready once its mortises are cut" {
  play(() => {
    shop = open_shop()
    shop.load(changed(shed, [("S1", "lift", "Long sills"), ("S2", "lift", "Long sills")]))
    (tab, card) = (shop.ann.open_tab("/"), "a[href='/lifts/0']")
    expect tab.texts(css(".lift h3"))
      == ["1 Long sills", "2 Sills", "3 West bent", "4 East bent", "5 Plates"]
    expect tab.texts(css("{card} :is(.tally, .why)")) == ["0 of 0 fitted", "8 left to cut"]
    for mark in ["S1", "S2"] { expect tab.count(css("{card} [data-mark={mark}]")) == 1 }

    steps = steps_to_finish(shop.board().frame, 0)
    expect steps.size == 8 * 3
    shop.do_steps(steps[..23])
    expect standing(tab).starts_with("0 ") and tab.texts(css(".why")) == ["1 left to cut"]
    shop.do_steps(steps[23..])
    expect standing(tab).starts_with("1 ")
    tab.visit("/lifts/0")
    expect tab.is_visible("Every mortise and tenon has been cut.")
  })
}

test "the lead loads the sample, and sees what's holding up Bent 3 and who has it" {
  play(() => {
    tab = signed_in("admin").open_tab("/")
    tab.click("Load the sample barn")
    expect tab.texts(css(".figure")) == ["3 of 7 lifts could go up"]
    expect tab.is_visible("7 pieces holding up Bent 3") and tab.is_visible("Crane in 9 days")
    expect tab.texts(css(".holdups b"))
      == ["King post", "North brace", "South post", "South strut", "North post", "South rafter"]
    expect tab.texts(css(".holdups small")) == [
      "2 to lay out, 1 to test-fit",
      "2 to lay out",
      "3 to check",
      "2 to check",
      "3 to cut",
      "3 to cut",
    ]
    expect tab.texts(css(".holdups .holder")) == [
      "Eli Okafor", "Nobody has it", "Mara Lindqvist", "June Whitlock", "Ruth Yoder", "Eli Okafor",
    ]
    expect tab.count(css(".flagged")) == 7 and tab.count(css(".flagged[data-mark='3-05']")) == 1
    wait(1s)
    tab.click("1 more not shown")
    expect tab.texts(css("#holdups li:last-child :is(.mark, small, .holder)"))
      == ["3-03", "1 to test-fit", "Tomás Reyes"]
  })
}
