// Scenes that read back the drawings of the lifts. site/src has the tests of their geometry.
import test_tabs { BrowserTab, css }
import server/scenarios
import ../share/changes { brace_foot, brace_head }
import ../share/joints { all_steps }
import ./account { signed_in }
import ./barns
import ./example_lists { as_csv, cells_in, low_bent, ridge_with, shed, wide_bent }
import ./main { play }
import ./screens { expect_apart, expect_to_fill }
import ./shop { open_shop }

with scenarios, test_tabs

// ## Timbers

test "each bay is drawn in the same place in its card" {
  play(() => {
    lead = signed_in("admin")
    lead.send(Server.barns.set_out("Sugar house", none, 3, false))
    tab = lead.open_tab("/")

    // These are the west ends of Bay A's north plate and Bay B's.
    for joint in [30, 67] {
      expect tab.attribute(css("[data-joint='{joint}']"), "transform") == "translate(0 -150)"
    }

    for bay in [2, 4] {
      expect tab.attribute(css("a[href='/lifts/{bay}'] .drawing"), "viewBox") == "-16 -280 356 296"
    }
  })
}

// A timber's two ends in a drawing, as x1, y1, x2 and y2.
fn drawn(tab: BrowserTab, mark: Str) -> List<Int> {
  line = css(".timber:not(.borrowed)[data-mark='{mark}'] .face")
  ["x1", "y1", "x2", "y2"].map(name => tab.attribute(line, name)?.to_int() else never)
}

test "the shed's bents are drawn from the end, and its sills and plates from above" {
  play(() => {
    shop = open_shop()
    shop.load(shed)
    tab = shop.ann.open_tab("/")

    // The bents are 144 inches across and 108 high.
    for post in ["P2", "P4"] { expect drawn(tab, post) == [324, 0, 324, -243] }

    // The sills are 120 inches along the barn and 144 across it, and the plates 145 along.
    expect drawn(tab, "S2") == [0, 264, 220, 264] and drawn(tab, "S4") == [220, 0, 220, 264]
    expect drawn(tab, "L1") == [-24, 0, 242, 0] and drawn(tab, "L2") == [-22, 264, 242, 264]
  })
}

test "a barn that's stretched and moved is still drawn whole, with its walls apart" {
  play(() => {
    shop = open_shop()
    shop.lead.send(Server.barns.load_sample(0))
    var rows = cells_in(shop.lead.send(Server.barns.download_list()).list)
    for row in 1..rows.size {
      for x in [5, 9] {
        rows[row][x] = "{2 * (rows[row][x].to_int() else never)}"
        rows[row][x + 1] = "{(rows[row][x + 1].to_int() else never) - 1000}"
      }
    }

    shop.load(as_csv(rows))
    tab = shop.ann.open_tab("/wall")
    tab.resize(1920, 1080)
    for drawing in [".whole-barn"] + List.filled_by(7, id => "a[href='/lifts/{id}'] .drawing") {
      expect_to_fill(tab, drawing)
    }

    for bay in ["A", "B", "C"] {
      expect drawn(tab, "{bay}-01")[2] + 16 < drawn(tab, "{bay}-05")[0]
    }
  })
}

// ## Lamps and tags

test "each half of a lamp shows how far its side has got" {
  play(() => {
    shop = open_shop()
    shop.advance([brace_foot], 3)
    shop.advance([brace_head], 5)
    shop.advance([0], 7)
    tab = shop.ann.open_tab("/")
    for lamp in [
      "[data-joint='3'] .mortise.checked",
      "[data-joint='3'] .tenon.laid_out",
      "[data-joint='4'] .mortise.cut",
      "[data-joint='4'] .tenon.checked",
      "[data-joint='0'] .fitted",
    ] {
      expect tab.count(css(lamp)) == 1
    }

    expect tab.count(css(".lift .blank")) == 2 * (52 - 3)

    // The brace's foot is on the north post, 92 inches up.
    expect tab.attribute(css("[data-joint='3']"), "transform") == "translate(0 -92)"
  })
}

test "the legend names each color of a lamp" {
  play(() => {
    expect open_shop().ann.open_tab("/").texts(css(".legend li")) == [
      "Not begun",
      "Laid out",
      "Checked",
      "Cut",
      "Test-fitted",
      "Holding up the raising",
      "Left half: mortise. Right half: tenon.",
    ]
  })
}

test "a wide, low bent shows all of its lamps and tags" {
  play(() => {
    shop = open_shop()
    shop.load(low_bent)
    tab = shop.ann.open_tab("/lifts/1")
    (width, height) = each((1280, 800), (390, 800))
    tab.resize(width, height)
    expect tab.texts(css(".tag")).sorted() == ["B1", "B2", "P1", "P2", "S1", "S2", "T1"]
    expect_apart(tab, "[data-joint], .tag rect", count: 8 + 7)
  })
}

test "a wide bent with one joint unfitted shows all 12 lamps, and one is yellow" {
  set_time_limit(3m)
  play(() => {
    (t1_into_p2, b2_into_p2) = (1, 4)
    (shop, (leg, unfitted)) = (open_shop(), each((24, b2_into_p2), (18, t1_into_p2)))
    shop.load(wide_bent(leg))
    for joint in 0..12 {
      shop.advance([joint], all_steps.size - if joint == unfitted { 1 } else { 0 })
    }

    for (address, tag_count) in [("/lifts/0", 9), ("/wall", 0)] {
      tab = shop.ann.open_tab(address)
      expect tab.count(css("[data-joint='{unfitted}'] .cut")) == 2
        and tab.count(css(".drawing .fitted")) == 11
      expect_apart(tab, "[data-joint], .tag rect", count: 12 + tag_count)
    }
  })
}

test "on a ridge with 399 rafters, no green lamp lies on an unfitted joint's" {
  set_time_limit(3m)
  play(() => {
    shop = open_shop()
    shop.load(ridge_with(399))
    shop.advance([1, 2, 3, 397, 398], all_steps.size)
    shop.advance([0], all_steps.size - 1)
    for address in ["/lifts/0", "/wall"] {
      tab = shop.ann.open_tab(address)
      expect tab.count(css("[data-joint]")) == 399 and tab.count(css(".drawing .fitted")) == 5
      expect tab.count(css(".drawing.heaped")) == 1

      // What comes later in a drawing lies on top.
      expect tab.count(css("[data-joint]:has(.mortise) ~ [data-joint] .fitted")) == 0
    }
  })
}
