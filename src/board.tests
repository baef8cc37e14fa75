// These scenes read the scoreboard back from the page.
import test_tabs { BrowserTab, css }
import time
import server/scenarios { becomes_true, kill, start, wait }
import ../share/changes {
  brace_foot, brace_head, north_brace, north_plate, north_post, plate_west, steps_to_finish,
}
import ./account { signed_in }
import ./barns
import ./people { invited }
import ./work
import ./main { play }
import ./screens { figure }
import ./shop { open_shop }

with scenarios, test_tabs

test "the board counts lifts in sequence, and not those that are ready further on" {
  play(() => {
    shop = open_shop()
    for lift in [0, 2] { shop.finish(lift) }
    shop.advance([15], 7)
    tab = shop.ann.open_tab("/")
    expect tab.texts(css(".figure")) == ["1 of 3 lifts could go up"]

    // All of Bent 1 and Bay A are cut, and none of Bent 2's ten timbers is cut at every joint.
    expect tab.texts(css(".totals span")) == ["38 of 52 joints fitted", "21 of 31 timbers cut"]
    expect tab.texts(css(".lift h3")) == ["1 Bent 1", "2 Bent 2", "3 Bay A"]
    expect tab.texts(css(".lift strong")) == ["Goes up", "Stops here", "Ready, waiting"]
    expect tab.texts(css(".tally")) == ["15 of 15 fitted", "1 of 15 fitted", "22 of 22 fitted"]
    expect tab.count(css(".whole-barn .done")) == 10
  })
}

fn settled_figure(tab: BrowserTab) -> Text {
  wait(2s)
  figure(tab)
}

fn holdups(tab: BrowserTab) -> List<Text> { tab.texts(css(".holdups .mark, .holdups small")) }

test "a fitted bent is held up by its posts until the bay's mortises are cut" {
  set_time_limit(3m)
  play(() => {
    shop = open_shop()
    for bent in 0..2 { shop.fit(bent) }
    tab = shop.ann.open_tab("/")
    expect settled_figure(tab) == "0" and tab.is_visible("Finish it and the score is 1")
    expect tab.texts(css(".tally")) == ["15 of 15 fitted", "15 of 15 fitted", "0 of 22 fitted"]
    expect tab.texts(css(".lift strong")) == ["Stops here", "Not ready", "Not ready"]
    expect tab.texts(css(".why")) == ["8 left to cut", "8 left to cut"]
    expect holdups(tab) == ["1-01", "3 to lay out", "1-02", "3 to lay out", "1-04", "2 to lay out"]

    // Three timbers of each bent are drawn as uncut, and Bent 1's are red.
    expect tab.count(css(".lift .done")) == 14 and tab.count(css(".flagged")) == 3

    mortising = steps_to_finish(shop.board().frame, 0)
    expect mortising.size == 8 * 3
    for step in mortising {
      expect settled_figure(tab) == "0"
      shop.do_steps([step])
    }

    expect settled_figure(tab) == "1" and tab.count(css(".zero")) == 0
    shop.finish(1)
    expect settled_figure(tab) == "2" and tab.is_visible("11 pieces holding up Bay A")
    expect tab.count(css(".why")) == 0

    shop.ann.send(Server.work.take_back(shop.version(), plate_west, :cut(:mortise)))
    expect settled_figure(tab) == "0" and tab.is_visible("Finish it and the score is 2")
    expect holdups(tab) == ["1-01", "1 to cut"] and tab.texts(css(".why")) == ["1 left to cut"]
    expect shop.bo.open_tab("/lifts/2").texts(css("#holdups .mark")).count(it => it == "1-01") == 1
    expect shop.bo.open_tab("/timbers/{north_post}").is_visible("Holding up Bent 1")

    shop.finish(2)
    expect settled_figure(tab) == "3"
    shop.lead.send(Server.work.condemn(shop.version(), north_plate, "Rot"))
    expect settled_figure(tab) == "2"
  })
}

test "each half of a lamp shows how far its side has got" {
  play(() => {
    shop = open_shop()
    shop.advance([brace_foot], 3)
    shop.advance([brace_head], 5)
    shop.advance([0], 7)
    tab = shop.ann.open_tab("/")
    for lamp in [
      "[data-joint='3'] .mortise.checked",
      "[data-joint='3'] .tenon.laid_out",
      "[data-joint='4'] .mortise.cut",
      "[data-joint='4'] .tenon.checked",
      "[data-joint='0'] .fitted",
    ] {
      expect tab.count(css(lamp)) == 1
    }

    expect tab.count(css(".lift .blank")) == 2 * (52 - 3)

    // The brace's foot is on the north post, 92 inches up.
    expect tab.attribute(css("[data-joint='3']"), "transform") == "translate(0 -92)"
  })
}

test "the legend names each color of a lamp" {
  play(() => {
    expect open_shop().ann.open_tab("/").texts(css(".legend li")) == [
      "Not begun",
      "Laid out",
      "Checked",
      "Cut",
      "Test-fitted",
      "Holding up the raising",
      "Left half: mortise. Right half: tenon.",
    ]
  })
}

test "the lead loads the sample, and sees what's holding up Bent 3 and who has it" {
  play(() => {
    tab = signed_in("admin").open_tab("/")
    tab.click("Load the sample barn")
    expect tab.texts(css(".figure")) == ["3 of 7 lifts could go up"]
    expect tab.is_visible("7 pieces holding up Bent 3") and tab.is_visible("Crane in 9 days")
    expect tab.texts(css(".holdups b"))
      == ["King post", "North brace", "South post", "South strut", "North post", "South rafter"]
    expect tab.texts(css(".holdups small")) == [
      "2 to lay out, 1 to test-fit",
      "2 to lay out",
      "3 to check",
      "2 to check",
      "3 to cut",
      "3 to cut",
    ]
    expect tab.texts(css(".holdups .holder")) == [
      "Eli Okafor", "Nobody has it", "Mara Lindqvist", "June Whitlock", "Ruth Yoder", "Eli Okafor",
    ]
    expect tab.count(css(".flagged")) == 7 and tab.count(css(".flagged[data-mark='3-05']")) == 1
    wait(1s)
    tab.click("1 more not shown")
    expect tab.texts(css("#holdups li:last-child :is(.mark, small, .holder)"))
      == ["3-03", "1 to test-fit", "Tomás Reyes"]
  })
}

test "each bay is drawn in the same place in its card" {
  play(() => {
    lead = signed_in("admin")
    lead.send(Server.barns.set_out("Sugar house", none, 3, false))
    tab = lead.open_tab("/")

    // These are the west ends of Bay A's north plate and Bay B's.
    for joint in [30, 67] {
      expect tab.attribute(css("[data-joint='{joint}']"), "transform") == "translate(0 -150)"
    }

    for bay in [2, 4] {
      expect tab.attribute(css("a[href='/lifts/{bay}'] .drawing"), "viewBox") == "-16 -280 356 296"
    }
  })
}

test "the wall follows the shop by itself, even through a restart" {
  play(() => {
    shop = open_shop()
    for lift in 0..3 { shop.finish(lift) }
    wall = invited("wall", :viewer).0.open_tab("/wall")
    expect wall.is_visible("Ready for raising day") and wall.count(css("nav")) == 0

    kill()
    start([])
    shop.lead.send(Server.work.condemn(shop.version(), north_brace, "Short"))
    expect becomes_true(1m, () => wall.texts(css(".figure")) == ["0 of 3 lifts could go up"])
    expect wall.is_visible("1 piece holding up Bent 1")
    expect wall.is_visible("Finish it and the score is 3")
    expect wall.texts(css(".latest li span"))[..2] == [
      "Lead framer condemned North brace 1-05 (“Short”).",
      "ann test-fitted Ridge east brace A-11 into Ridge beam A-09.",
    ]
  })
}

test "the wall counts down to the crane overnight, and past its day" {
  set_time_limit(3m)
  play(() => {
    lead = signed_in("admin")
    lead.send(Server.barns.set_out("Cider house", time.Date.parse("2027-03-02"), 2, false))
    wall = lead.open_tab("/wall")
    expect wall.is_visible("10 pieces holding up Bent 1")
      and wall.is_visible("Showing 1 to 6 of 10")
    expect wall.texts(css(".holdups .mark")) == ["1-04", "1-01", "1-02", "1-03", "1-06", "1-09"]
    expect wall.is_visible("Crane tomorrow")
    for countdown in ["Crane today", "Crane was due 1 day ago"] {
      wait(24h)
      expect wall.is_visible(countdown)
    }
  })
}
