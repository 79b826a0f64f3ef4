// That the page fits its window from 320 pixels up, in Chromium.
import test_tabs { BoundingBox, BrowserTab, css, open_blank_tab }
import ../rules/numbered/catalog { BeltId }
import ../testing/designing { largest_sketch, open_workshop, set_turns }
import ../testing/playing { open_touch_tab, reach_band, stitch, tool, turn, unfinished_shown }
import ../testing/saving { save_sketch }

with test_tabs

// Half a pixel is allowed for rounding.
fn is_inside(box: BoundingBox, outer: BoundingBox) -> Bool {
  outer.x - 0.5 <= box.x
    and box.x + box.width <= outer.x + outer.width + 0.5
    and outer.y - 0.5 <= box.y
    and box.y + box.height <= outer.y + outer.height + 0.5
}

fn expect_form_to_fit(tab: BrowserTab) {
  expect not tab.overflows_horizontally(css("html"))
  panel = tab.bounding_box(css(".form"))
  controls = [css(".form input"), "Remove a card", "Add a card", "Remove a row", "Add a row"]
  expect controls.filter(it => not is_inside(tab.bounding_box(it), panel)) == []
}

test "the workshop's form fits a narrow phone, before and after the draft has grown" {
  set_time_limit(120s)
  tab = open_touch_tab("/?workshop", each(320, 344), 568)
  expect_form_to_fit(tab)
  for _ in 0..4 { tab.tap("Add a card") }
  for _ in 0..8 { tab.tap("Add a row") }
  expect tab.texts(css(".stepper output")) == ["12 cards", "16 rows"]
  expect_form_to_fit(tab)
}

fn expect_screen_to_fit(tab: BrowserTab, screen: Str) {
  expect (screen, tab.overflows_horizontally(css("html"))) == (screen, false)
  for frame in [".masthead", "nav", ".tray", ".panel", ".stepper", ".segmented", ".loom"] {
    controls = css("{frame} :is(a, button, input)")
    if tab.count(controls) == 0 { continue }
    frames = tab.bounding_boxes(css(frame))
    outside = tab.bounding_boxes(controls).filter(box => not frames.any(it => is_inside(box, it)))
    expect (screen, frame, outside) == (screen, frame, [])
  }

  // A dialog may scroll, but only up and down.
  for frame in [css(".panel"), css("nav"), css("dialog")] {
    if tab.count(frame) == 0 { continue }
    expect (screen, frame, tab.overflows_horizontally(frame)) == (screen, frame, false)
  }
}

fn tour(tab: BrowserTab, steps: [Text]) {
  for step in steps {
    tab.click(step)
    expect_screen_to_fit(tab, step)
  }
}

// The styles change at 352, 480, 896 and 1024, and are tightest just there. The last two windows
// have a mouse, and their bands are measured while they're still being woven.
test "every screen fits its window, and every control its panel" {
  set_time_limit(300s)
  (width, height, has_touch) = each(
    (320, 600, true),
    (352, 600, true),
    (390, 600, true),
    (480, 600, true),
    (896, 600, true),
    (1024, 600, true),
    (320, 700, false),
    (360, 700, false),
  )
  tab = open_blank_tab()
  tab.resize(width, height)
  if has_touch { tab.add_touch_screen() }
  tab.set_reduced_motion(has_touch)
  tab.visit("/?workshop")
  expect_screen_to_fit(tab, "the starting draft")
  set_turns(tab, "FBFBFBFB")
  tour(tab, ["Set as a puzzle", "How to play", "Close"])

  save_sketch(tab, largest_sketch())
  tour(tab, [turn(1), turn(1), "Weave the band", "Back to the draft", "Set as a puzzle"])
  tour(tab, ["Copy link", "Play it", turn(1), turn(1), stitch(1, 12), tool("Hint")])
  tour(tab, [tool("Start over"), "Keep them", "Bookmark", "Garter", "Girdle", "Sash", tool("Hint")])
  button = tab.bounding_box("Mark it")
  expect button.y + button.height < F64(height)

  reach_band(tab, BeltId { kind: :sash, number: 1 })
  expect_screen_to_fit(tab, "a sash's band")
  tour(tab, ["Open in the workshop", "Keep mine", "Back to the belt"])
  tour(tab, [tool("Start over"), "Rub them out", "Chest"])
  expect unfinished_shown(tab).size == 1
  tour(tab, ["Close"])
  tab.visit("/?puzzle=x")
  expect_screen_to_fit(tab, "a damaged link")
}

test "five spools and the tools share one row on a phone" {
  set_time_limit(120s)
  tab = open_workshop()
  tab.resize(360, 700)
  save_sketch(tab, largest_sketch())
  tab.click("Set as a puzzle")
  tab.click("Play it")
  (spool, hint) = (tab.bounding_box("Pick up white"), tab.bounding_box(tool("Hint")))
  expect tab.count(css(".spool")) == 5 and hint.y < spool.y + spool.height / 2.0
}
