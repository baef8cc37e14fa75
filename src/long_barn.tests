// Scenes with the largest frame that can be loaded, whose marks and names are as long as they may
// be.
import test_tabs { BrowserTab, css }
import server/scenarios { wait }
import ./barns
import ./example_lists { long_barn }
import ./main { play }
import ./own_frame { expect_to_fill }
import ./shop { open_shop }
import ./wall { expect_to_fit }

with scenarios, test_tabs

// With no spaces, and wide letters, these names are as hard to fit as any.
fn unbroken(list: Str) -> Text {
  list
    .replace(" of the long barn by the MILL WAY", "W".repeat(33))
    .replace("Principal rafter, northwest wing, no.", "W".repeat(37))
}

fn expect_apart(tab: BrowserTab, selector: Str) {
  boxes = tab.bounding_boxes(css(selector))
  expect boxes.size > 1
  for i, box in boxes { expect not boxes[..i].any(other => other.overlaps(box)) }
}

test "the wall shows all of 30 lifts, and no name covers another" {
  set_time_limit(3m)
  play(() => {
    (shop, lift_count) = (open_shop(), each(30, 15))
    shop.load(
      if lift_count == 30 { each(long_barn(), unbroken(long_barn())) } else { long_barn(15, 90) }
    )
    shop.advance([0, 2], 1)
    tab = shop.ann.open_tab("/wall")
    tab.resize(1920, 1080)
    cards = tab.bounding_boxes(css(".lift"))
    expect cards.size == lift_count and tab.bounding_box(css("main")).height == 1080.0
    for card in cards {
      expect card.x + card.width <= 1920.0 and card.y + card.height <= 1080.0
    }

    for drawing in tab.bounding_boxes(css(".lift .drawing")) { expect drawing.height >= 40.0 }
    for drawing in [".whole-barn", "a[href='/lifts/7'] .drawing"] { expect_to_fill(tab, drawing) }

    expect_apart(tab, ".lift :is(h3, p, .drawing), .pieces :is(.mark, b, small, .who), h2, .legend")
    expect not tab.overflows_horizontally(css("html, .lift, .lift h3, .pieces a, .pieces b"))
  })
}

test "the wall fits any display from 800 by 450, whatever its shape and its barn" {
  set_time_limit(5m)
  play(() => {
    (shop, lift_count) = (open_shop(), each(2, 4, 15, 16, 30))
    list = long_barn(lift_count, 6 * lift_count)
    list_to_load = if lift_count == 15 { list } else { unbroken(list) }
    shop.lead.send(Server.barns.load_list("W".repeat(60), none, list_to_load.bytes))
    shop.advance([0, 2], 1)
    wall = shop.ann.open_tab("/wall")

    // With the most lifts, the widest names take most of each card on any display.
    least_drawing = if lift_count == 30 { 6.0 } else { 15.0 }

    // These lie on each side of every size at which a screen's layout changes.
    for width in [800, 1023, 1024, 1366, 3840] {
      for height in [450, 571, 768, 2160] {
        expect_to_fit(wall, width, height, lift_count, least_drawing)
      }
    }
  })
}

test "a carpenter records a step on a phone, where every screen fits" {
  set_time_limit(3m)
  play(() => {
    shop = open_shop()
    shop.load(each(long_barn(), unbroken(long_barn())))
    tab = shop.ann.open_tab("/timbers/399")
    tab.resize(390, 800)
    expect_apart(
      tab,
      "h1, hgroup p > *, .mark-all button, .standing > *, .joint :is(h3, .badge, .step)",
    )
    expect not tab.overflows_horizontally(css("html, .joint, .badge"))
    tab.click(css("[data-card='799'] .layout button"))
    wait(1s)
    expect shop.board().frame.joints[799].tenon.laid_out is not none

    for address in ["/timbers/399", "/", "/my-work", "/timbers", "/lifts/12"] {
      tab.visit(address)
      expect not tab.overflows_horizontally(css("html"))
    }

    // Each of the lift's timbers has a tag, as do the two that it borrows, and its mark is inside
    // it.
    expect_apart(tab, ".tag")
    (tags, marks) = (tab.bounding_boxes(css(".tag rect")), tab.bounding_boxes(css(".tag text")))
    expect tags.size == 14 + 2
    for i, mark in marks { expect mark.width <= tags[i].width }

    plan = shop.lead.open_tab("/plan")
    plan.resize(390, 800)
    expect not plan.overflows_horizontally(css("html, .order-row"))
  })
}
