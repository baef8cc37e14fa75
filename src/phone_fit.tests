// Scenes on a phone, with the largest frame that can be loaded and the longest marks and names.
import test_tabs { css }
import server/scenarios { wait }
import ./example_lists { long_barn, unbroken }
import ./main { play }
import ./screens { expect_apart }
import ./shop { open_shop }

with scenarios, test_tabs

test "a carpenter records a step on a phone, where every screen fits" {
  set_time_limit(3m)
  play(() => {
    shop = open_shop()
    shop.load(each(long_barn(), unbroken(long_barn())))
    tab = shop.ann.open_tab("/timbers/399")
    tab.resize(390, 800)
    expect_apart(
      tab,
      "h1, hgroup p > *, .mark-all button, .standing > *, .joint :is(h3, .badge, .step)",
    )
    expect not tab.overflows_horizontally(css("html, .joint, .badge"))
    tab.click(css("[data-card='799'] .laid_out button"))
    wait(1s)
    expect shop.board().frame.joints[799].tenon.laid_out is not none

    for address in ["/timbers/399", "/", "/my-work", "/timbers", "/lifts/12"] {
      tab.visit(address)
      expect not tab.overflows_horizontally(css("html"))
    }

    // Each of the lift's timbers has a tag, as do the two that it borrows, and its mark is inside
    // it.
    expect_apart(tab, ".tag")
    (tags, marks) = (tab.bounding_boxes(css(".tag rect")), tab.bounding_boxes(css(".tag text")))
    expect tags.size == 14 + 2
    for i, mark in marks { expect mark.width <= tags[i].width }

    plan = shop.lead.open_tab("/plan")
    plan.resize(390, 800)
    expect not plan.overflows_horizontally(css("html, .order-row"))
  })
}
