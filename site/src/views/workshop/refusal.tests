import random
import test_tabs { BoundingBox, BrowserTab, css, open_tab }
import ../../testing/designing {
  cloth_shown, largest_sketch, link_shown, set_as, set_starting_draft, wear_shown,
}
import ../../testing/playing { expect_walk, open_touch_tab, reading, stitch }
import ../../testing/samples { worn_puzzle }
import ../../testing/saving { save_sketch }
import ../../testing/screens { Screen, foot, open_touch_screen, windows }

with test_tabs

fn refusal() -> Text { css(".refusal p") }

fn refusals(tab: BrowserTab) -> List<Text> { tab.texts(refusal()) }

test "a stitch that can't be spared stays, until another tells as much" {
  set_time_limit(120s)
  tab = set_starting_draft("Heavy")

  // Card 1's hole B is on top in rows 2 and 6, and row 6 has lost it.
  tab.click(stitch(2, 1))
  expect refusals(tab) == [
    "Row 2, card 1 has to stay, or a player would have to guess. Making others whole may free it.",
  ]
  expect reading(tab, stitch(2, 1)) == "white, leaning left"
  expect wear_shown(tab) == "Heavy: Much is lost, with a little to spare."
  expect link_shown(tab).ends_with(".99646165")
  tab.click(stitch(6, 1))
  expect refusals(tab) == []
  tab.click(stitch(2, 1))
  expect reading(tab, stitch(2, 1)) == "lost"

  // Now it's the mended stitch that's needed.
  tab.click(stitch(6, 1))
  expect refusals(tab).size == 1 and reading(tab, stitch(6, 1)) == "white, leaning left"
  expect cloth_shown(open_tab(link_shown(tab), browser: "friend")) == cloth_shown(tab)
  if each(true, false) { tab.press("down") } else { tab.click("Light") }
  expect refusals(tab) == []
}

test "an arrow toward the cards or the plan leaves a refusal, and one off the board puts it away" {
  set_time_limit(120s)
  (edge, key, stays) = each(
    (stitch(1, 4), "up", true),
    (stitch(4, 8), "right", true),
    (stitch(4, 1), "left", false),
    (stitch(8, 4), "down", false),
  )
  tab = set_starting_draft("Heavy")
  tab.click(stitch(2, 1))
  tab.focus(edge)
  expect_walk(tab, key, [edge])
  expect (key, refusals(tab).size == 1) == (key, stays)
}

test "Escape puts a refusal away wherever the focus is, but closes a dialog first" {
  set_time_limit(120s)
  tab = set_starting_draft("Heavy")
  tab.click(stitch(2, 1))
  tab.click("How to play")
  tab.press("escape")
  expect tab.count(css("dialog")) == 0 and refusals(tab).size == 1
  tab.press_in(each("Link", "Chest"), "escape")
  expect refusals(tab) == [] and link_shown(tab).ends_with(".99646165")
}

test "on a phone, a refusal is in sight, and no tap moves the belt" {
  set_time_limit(120s)
  tab = open_touch_tab("/?workshop", 320, 700)
  _ = set_as(tab, "Heavy")
  tab.focus(stitch(2, 1))
  before = tab.bounding_box(css(".belt"))
  tab.tap(stitch(2, 4))
  tab.tap(stitch(2, 1))
  expect tab.bounding_box(css(".belt")) == before

  // The window now ends partway down the belt.
  height = (before.y + before.height / 2.0).to_int() else panic("it's a few hundred")
  tab.resize(320, height)
  notice = tab.bounding_box(refusal())
  expect 0.0 <= notice.y and notice.y + notice.height <= F64(height)
}

test "with room to spare a refusal is under the belt, and scrolling never puts it over its stitch" {
  set_time_limit(120s)
  tab = open_touch_tab("/?workshop", 390, 700)
  _ = set_as(tab, "Heavy")
  tab.scroll_by(css("main"), 0.0, 2000.0)
  tab.tap(stitch(2, 1))
  belt = tab.bounding_box(css(".belt"))
  expect tab.bounding_box(refusal()).y >= belt.y + belt.height
  for _ in 0..12 {
    tab.scroll_by(css("html"), 0.0, -50.0)
    expect not tab.bounding_box(refusal()).overlaps(tab.bounding_box(stitch(2, 1)))
  }
}

// Scrolls until a spot's lower edge is this far down the window, or as near as the page allows.
fn bring(screen: Screen, spot: Str, to: Int) {
  screen.tab.scroll_by(css("main"), 0.0, foot(screen.tab.bounding_box(spot)) - F64(to))
}

test "a refusal is clear of a stitch at the window's foot, and a tap or Escape puts it away" {
  set_time_limit(120s)
  screen = open_touch_screen("/?workshop", 390, 844)
  tab = screen.tab
  _ = set_as(tab, "Heavy")
  bring(screen, stitch(2, 1), 843)
  before = tab.bounding_box(stitch(2, 1))
  expect 842.0 < foot(before) < 844.0
  tab.tap(stitch(2, 1))
  expect reading(tab, stitch(2, 1)) == "white, leaning left"
  expect tab.bounding_box(stitch(2, 1)) == before
  expect screen.shows_beside(tab.bounding_box(refusal()), before)
  tab.tap(refusal())
  expect tab.count(refusal()) == 0 and link_shown(tab).ends_with(".99646165")
  tab.tap(stitch(2, 1))
  expect tab.count(refusal()) == 1
  tab.press("escape")
  expect tab.count(refusal()) == 0 and tab.bounding_box(stitch(2, 1)) == before
}

// An ordinary step would first scroll the whole of its target into the window.
fn tap_in_place(screen: Screen, spot: Str) {
  (box, whole) = (screen.tab.bounding_box(spot), screen.tab.bounding_box(css("html")))
  screen.tab.finger_down(css("html"), box.x + box.width / 2.0, box.y + box.height / 2.0 - whole.y)
  screen.tab.finger_up()
}

// All that a refusal has to leave as it was.
fn surroundings(screen: Screen) -> (List<BoundingBox>, Text, List<Text>) {
  (
    screen.tab.bounding_boxes(css(".belt, .legend")),
    link_shown(screen.tab),
    screen.tab.stored_keys(:local),
  )
}

fn expect_refusal_in_sight(screen: Screen, cell: Cell) {
  line = screen.tab.bounding_box(refusal())
  expect screen.shows(line)
  for row in max(1, cell.row)..=min(16, cell.row + 2) {
    expect (row, screen.tab.bounding_box(stitch(row, cell.card + 1)).overlaps(line)) == (row, false)
  }
}

test "wherever a stitch is in any window, its refusal is in sight, clear of it, and moves nothing" {
  set_time_limit(300s)
  (width, height) = each(windows)
  screen = open_touch_screen("/?workshop", width, height)
  (tab, sketch) = (screen.tab, largest_sketch())
  save_sketch(tab, sketch)
  tab.tap("Set as a puzzle")
  heavy = worn_puzzle(sketch.draft(), :heavy)
  needed = heavy.belt.loom.cells().filter(cell => {
    var tried = copy heavy
    not tried.touch(cell)
  })

  // The first two leave a part of the stitch outside the window.
  var rng = random.new(u32(width))
  for to in [height + 8, 20, height - 30, height - 70, height - 110, height / 2] {
    for cell in [needed[rng.below(needed.size)], needed[needed.size - 1]] {
      spot = stitch(cell.row + 1, cell.card + 1)
      bring(screen, spot, to)
      before = surroundings(screen)
      tap_in_place(screen, spot)
      expect (to, surroundings(screen)) == (to, before)
      expect_refusal_in_sight(screen, cell)
      if rng.below(2) == 0 { tab.tap(refusal()) } else { tab.press("escape") }
      expect tab.count(refusal()) == 0 and tab.is_focused(spot) and surroundings(screen) == before
    }
  }
}
