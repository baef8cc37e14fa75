// Scenes on the wall, which nobody touches.
import test_tabs { BrowserTab, css }
import time
import server/scenarios { becomes_true, kill, start, wait }
import ../share/changes { north_brace }
import ./account { signed_in }
import ./barns
import ./example_lists { long_barn, unbroken }
import ./main { play }
import ./people { invited }
import ./screens { expect_apart, expect_to_fill }
import ./shop { open_shop }
import ./work

with scenarios, test_tabs

test "the wall follows the shop by itself, even through a restart" {
  play(() => {
    shop = open_shop()
    for lift in 0..3 { shop.finish(lift) }
    wall = invited("wall", :viewer).0.open_tab("/wall")
    expect wall.is_visible("Ready for raising day") and wall.count(css("nav")) == 0

    kill()
    start([])
    shop.lead.send(Server.work.condemn(shop.version(), north_brace, "Short"))
    expect becomes_true(1m, () => wall.texts(css(".figure")) == ["0 of 3 lifts could go up"])
    expect wall.is_visible("1 piece holding up Bent 1")
    expect wall.is_visible("Finish it and the score is 3")
    expect wall.texts(css(".latest li span"))[..2] == [
      "Lead framer condemned North brace 1-05 (“Short”).",
      "ann test-fitted Ridge east brace A-11 into Ridge beam A-09.",
    ]
  })
}

test "the wall counts down to the crane overnight, and past its day" {
  set_time_limit(3m)
  play(() => {
    lead = signed_in("admin")
    lead.send(Server.barns.set_out("Cider house", time.Date.parse("2027-03-02"), 2, false))
    wall = lead.open_tab("/wall")
    expect wall.is_visible("10 pieces holding up Bent 1")
      and wall.is_visible("Showing 1 to 6 of 10")
    expect wall.texts(css(".holdups .mark")) == ["1-04", "1-01", "1-02", "1-03", "1-06", "1-09"]
    expect wall.is_visible("Crane tomorrow")
    for countdown in ["Crane today", "Crane was due 1 day ago"] {
      wait(24h)
      expect wall.is_visible(countdown)
    }
  })
}

// ## Turning through the holdups

fn marks(tab: BrowserTab) -> List<Text> { tab.texts(css(".holdups .mark")) }

test "the wall shows six holdups every ten seconds, and other screens keep their link" {
  play(() => {
    lead = signed_in("admin")
    lead.send(Server.barns.set_out("Long barn", none, 8, true))
    (others, wall) = ([lead.open_tab("/"), lead.open_tab("/replay")], lead.open_tab("/wall"))
    first_six = "1-01 1-02 1-03 1-04 1-06 1-11"
    for (showing, pieces) in [
      ("1 to 6", first_six),
      ("7 to 12", "1-05 1-07 1-08 1-09 1-10 1-12"),
      ("13 to 14", "1-13 1-14"),
      ("1 to 6", first_six),
    ] {
      for pause in [9s, 1s] {
        expect wall.is_visible("Showing {showing} of 14") and marks(wall).join(" ") == pieces
        wait(pause)
      }

      expect not wall.is_visible("8 more not shown")
      for tab in others {
        expect tab.is_visible("8 more not shown") and marks(tab).join(" ") == first_six
      }
    }
  })
}

test "work doesn't put off a turn, and a list that shrinks leaves no empty page" {
  play(() => {
    shop = open_shop()
    wall = shop.ann.open_tab("/wall")

    // This finishes the north brace, the north strut and the south brace.
    for foot in [3, 7, 9] {
      shop.advance([foot, foot + 1], 7)
      wait(4s)
    }

    expect wall.is_visible("Showing 7 of 7") and marks(wall) == ["1-10"]
    shop.advance([13, 14], 7)
    wait(2s)
    expect marks(wall).size == 6 and wall.count(css(".showing")) == 0
    shop.lead.send(Server.work.condemn(shop.version(), north_brace, "Short"))
    wait(2s)
    expect wall.is_visible("Showing 1 to 6 of 7")
  })
}

test "another lift or another barn is shown from its first page" {
  play(() => {
    shop = open_shop()
    wall = shop.ann.open_tab("/wall")
    wait(11s)
    expect wall.is_visible("Showing 7 to 10 of 10")
    shop.lead.send(
      each(
        Server.work.move_lift(shop.version(), 1, 0),
        Server.barns.set_out("Sugar house", none, 2, false),
      )
    )
    wait(2s)
    expect wall.is_visible("Showing 1 to 6 of 10")
  })
}

test "when the last of three pages goes, the wall shows the second and then the first" {
  play(() => {
    shop = open_shop()
    shop.lead.send(Server.barns.set_out("Sugar house", none, 2, true))
    wall = shop.ann.open_tab("/wall")
    wait(21s)
    shop.advance([3, 4, 7, 8], 7)
    wait(2s)
    expect wall.is_visible("Showing 7 to 12 of 12") and marks(wall).size == 6
    wait(8s)
    expect wall.is_visible("Showing 1 to 6 of 12")
  })
}

// ## Fitting the display

// The page is no larger than the display, and the score, six holdups and each lift are whole on it.
fn expect_to_fit(
  wall: BrowserTab,
  width: Int,
  height: Int,
  lift_count: Int,
  least_drawing: F64 = 15.0,
) {
  wall.resize(width, height)
  expect wall.bounding_box(css("html")).height <= F64(height)
  expect not wall.overflows_horizontally(css("html"))
  parts = ".figure, .holdups li, .lift, .legend"
  expect_apart(wall, parts, count: 1 + 6 + lift_count + 1)
  for box in wall.bounding_boxes(css(parts)) {
    expect box.x >= 0.0 and box.x + box.width <= F64(width)
    expect box.y >= 0.0 and box.y + box.height <= F64(height)
  }

  // No lift is squeezed out of its card.
  (cards, drawings) =
    (wall.bounding_boxes(css(".lift")), wall.bounding_boxes(css(".lift .drawing")))
  for i, drawing in drawings {
    expect drawing.height >= least_drawing
      and drawing.y + drawing.height <= cards[i].y + cards[i].height
  }
}

test "a small wall shows the score, the holdups and every lift" {
  set_time_limit(3m)
  play(() => {
    (lead, is_sample) = (signed_in("admin"), each(true, false))
    lead.send(
      if is_sample {
        Server.barns.load_sample(0)
      } else {
        Server.barns.set_out("Long barn", none, 8, true)
      }
    )
    wall = lead.open_tab("/wall")
    for (width, height) in [(800, 450), (960, 540), (1023, 576), (1920, 1080)] {
      expect_to_fit(wall, width, height, if is_sample { 7 } else { 15 })
      expect wall.texts(css(".figure b")) == if is_sample { ["3"] } else { ["0"] }
    }
  })
}

test "the wall shows all of 30 lifts, and no name covers another" {
  set_time_limit(3m)
  play(() => {
    (shop, lift_count) = (open_shop(), each(30, 15))
    shop.load(
      if lift_count == 30 { each(long_barn(), unbroken(long_barn())) } else { long_barn(15, 90) }
    )
    shop.advance([0, 2], 1)
    tab = shop.ann.open_tab("/wall")
    tab.resize(1920, 1080)
    cards = tab.bounding_boxes(css(".lift"))
    expect cards.size == lift_count and tab.bounding_box(css("main")).height == 1080.0
    for card in cards {
      expect card.x + card.width <= 1920.0 and card.y + card.height <= 1080.0
    }

    for drawing in tab.bounding_boxes(css(".lift .drawing")) { expect drawing.height >= 40.0 }
    for drawing in [".whole-barn", "a[href='/lifts/7'] .drawing"] { expect_to_fill(tab, drawing) }

    expect_apart(tab, ".lift :is(h3, p, .drawing), .pieces :is(.mark, b, small, .who), h2, .legend")
    expect not tab.overflows_horizontally(css("html, .lift, .lift h3, .pieces a, .pieces b"))
  })
}

test "the wall fits any display from 800 by 450, whatever its shape and its barn" {
  set_time_limit(5m)
  play(() => {
    (shop, lift_count) = (open_shop(), each(2, 4, 15, 16, 30))
    list = long_barn(lift_count, 6 * lift_count)
    list_to_load = if lift_count == 15 { list } else { unbroken(list) }
    shop.lead.send(Server.barns.load_list("W".repeat(60), none, list_to_load.bytes))
    shop.advance([0, 2], 1)
    wall = shop.ann.open_tab("/wall")

    // With the most lifts, the widest names take most of each card on any display.
    least_drawing = if lift_count == 30 { 6.0 } else { 15.0 }

    // These lie on each side of every size at which a screen's layout changes.
    for width in [800, 1023, 1024, 1366, 3840] {
      for height in [450, 571, 768, 2160] {
        expect_to_fit(wall, width, height, lift_count, least_drawing)
      }
    }
  })
}

// How many lifts are in the first row.
fn lifts_across(tab: BrowserTab, width: Int, height: Int) -> Int {
  tab.resize(width, height)
  cards = tab.bounding_boxes(css(".lift"))
  cards.count(card => card.y == cards[0].y)
}

test "the wall is laid out wide from 800 by 450, and the board from 1,024 across" {
  set_time_limit(3m)
  play(() => {
    lead = signed_in("admin")
    lead.send(Server.barns.load_sample(0))
    wall = lead.open_tab("/wall")
    expect lifts_across(wall, 800, 450) == 4 and lifts_across(wall, 640, 800) == 2
    for (width, height) in [(799, 450), (800, 449)] {
      expect lifts_across(wall, width, height) == 3
      expect wall.bounding_box(css("html")).height > F64(height)
    }

    board = lead.open_tab("/")
    expect lifts_across(board, 1024, 576) == 4 and lifts_across(board, 1023, 576) == 3
    expect lifts_across(board, 390, 800) == 2
  })
}
