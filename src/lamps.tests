// Scenes with lifts whose joints are close together.
import test_tabs { css }
import server/scenarios
import ../share/joints { all_steps }
import ./example_lists { ridge_with, wide_bent }
import ./main { play }
import ./screens { expect_apart }
import ./shop { open_shop }

with scenarios, test_tabs

test "a wide bent with one joint unfitted shows all 12 lamps, and one is yellow" {
  set_time_limit(3m)
  play(() => {
    (t1_into_p2, b2_into_p2) = (1, 4)
    (shop, (leg, unfitted)) = (open_shop(), each((24, b2_into_p2), (18, t1_into_p2)))
    shop.load(wide_bent(leg))
    for joint in 0..12 {
      shop.advance([joint], all_steps.size - if joint == unfitted { 1 } else { 0 })
    }

    for (address, tag_count) in [("/lifts/0", 9), ("/wall", 0)] {
      tab = shop.ann.open_tab(address)
      expect tab.count(css("[data-joint='{unfitted}'] .cut")) == 2
        and tab.count(css(".drawing .fitted")) == 11
      expect_apart(tab, "[data-joint], .tag rect", count: 12 + tag_count)
    }
  })
}

test "on a ridge with 399 rafters, no green lamp lies on an unfitted joint's" {
  set_time_limit(3m)
  play(() => {
    shop = open_shop()
    shop.load(ridge_with(399))
    shop.advance([1, 2, 3, 397, 398], all_steps.size)
    shop.advance([0], all_steps.size - 1)
    for address in ["/lifts/0", "/wall"] {
      tab = shop.ann.open_tab(address)
      expect tab.count(css("[data-joint]")) == 399 and tab.count(css(".drawing .fitted")) == 5
      expect tab.count(css(".drawing.heaped")) == 1

      // What comes later in a drawing lies on top.
      expect tab.count(css("[data-joint]:has(.mortise) ~ [data-joint] .fitted")) == 0
    }
  })
}
