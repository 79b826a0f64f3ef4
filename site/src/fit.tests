// That the page fits its window from 320 pixels up, in Chromium.
import test_tabs { BoundingBox, BrowserTab, css }
import ./playing { open_touch_tab }

with test_tabs

// Half a pixel is allowed for rounding.
fn is_inside(box: BoundingBox, outer: BoundingBox) -> Bool {
  outer.x - 0.5 <= box.x
    and box.x + box.width <= outer.x + outer.width + 0.5
    and outer.y - 0.5 <= box.y
    and box.y + box.height <= outer.y + outer.height + 0.5
}

fn expect_form_to_fit(tab: BrowserTab) {
  expect not tab.overflows_horizontally(css("html"))
  panel = tab.bounding_box(css(".form"))
  controls = [css(".form input"), "Remove a card", "Add a card", "Remove a row", "Add a row"]
  expect controls.filter(it => not is_inside(tab.bounding_box(it), panel)) == []
}

test "the workshop's form fits a narrow phone, before and after the draft has grown" {
  set_time_limit(120s)
  tab = open_touch_tab("/?workshop", each(320, 344), 568)
  expect_form_to_fit(tab)
  for _ in 0..4 { tab.tap("Add a card") }
  for _ in 0..8 { tab.tap("Add a row") }
  expect tab.texts(css(".stepper output")) == ["12 cards", "16 rows"]
  expect_form_to_fit(tab)
}
