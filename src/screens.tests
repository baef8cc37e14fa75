// What several scenes read back from a screen, or measure on it.
import test_tabs { BrowserTab, css }
import server/scenarios { wait }

// The score, as it's shown at this moment.
pub fn figure(tab: BrowserTab) -> Text { tab.texts(css(".figure b"))[0] }

// The score, and then each holdup's mark and what it needs.
pub fn standing(tab: BrowserTab) -> Text {
  wait(2s)
  tab.texts(css(".figure b, .holdups .mark, .holdups small")).join(" ")
}

// Several elements match, or just `count` of them, and no two overlap.
pub fn expect_apart(tab: BrowserTab, selector: Str, count: Int? = none) {
  boxes = tab.bounding_boxes(css(selector))
  expect if count is none { boxes.size > 1 } else { boxes.size == count }
  for i, box in boxes { expect not boxes[..i].any(other => other.overlaps(box)) }
}

// Every timber and lamp is inside the drawing, and between them they reach across it or down it.
pub fn expect_to_fill(tab: BrowserTab, drawing: Str) {
  (room, parts) = (tab.bounding_box(css(drawing)), tab.bounding_boxes(css("{drawing} > g")))
  left = parts.map(it => it.x).min() else never
  top = parts.map(it => it.y).min() else never
  right = parts.map(it => it.x + it.width).max() else never
  bottom = parts.map(it => it.y + it.height).max() else never
  expect left >= room.x and right <= room.x + room.width
  expect top >= room.y and bottom <= room.y + room.height
  expect right - left > 0.85 * room.width or bottom - top > 0.85 * room.height
}
