import test_tabs { css, open_tab }
import ../../testing/playing {
  hole, letters, mark_hole, mark_turns, reading, start_over, stitch, tallies, top, turn,
}
import ../../testing/saving { save_marks_text }

with test_tabs

test "a hole takes the dye in hand, and gives it up at a second click" {
  tab = open_tab("/")
  mark_hole(tab, 2, "C", "gold")
  expect reading(tab, hole(2, "C")) == "gold" and tab.count(css(".hole.dye-gold")) == 1
  mark_hole(tab, 2, "C", "white")
  expect reading(tab, hole(2, "C")) == "white"
  tab.click(hole(2, "C"))
  expect reading(tab, hole(2, "C")) == "blank" and tab.count(css(".threaded")) == 0
}

test "a click on a stitch picks up its dye, unless it has none" {
  tab = open_tab("/")
  tab.click(stitch(3, 5))
  tab.click(stitch(2, 1))
  expect tab.attribute("Pick up gold", "aria-pressed") == "true"
  tab.click(hole(1, "A"))
  expect reading(tab, hole(1, "A")) == "gold"
}

test "a turn goes forward, back and blank, and the letters follow" {
  tab = open_tab("/")
  for (name, letter) in [("forward", "A"), ("back", "C"), ("blank", "unknown")] {
    tab.click(turn(1))
    expect reading(tab, turn(1)) == name and reading(tab, top(1)) == letter
  }

  mark_turns(tab, "FFB.FFB")
  expect letters(tab) == "ABA·····"
}

test "a pinned letter is counted from, past a gap" {
  tab = open_tab("/")
  mark_turns(tab, "....FFB")
  tab.click(top(6))
  expect letters(tab) == "···DABA·" and reading(tab, top(6)) == "B, pinned"
  tab.click(top(6))
  expect letters(tab) == "···BCDC·"
  tab.click(top(6))
  expect letters(tab) == "········"
}

test "each pack has its own turns" {
  tab = open_tab("/?belt=garter-1")
  mark_turns(tab, "BB", pack: "moon")
  expect letters(tab, pack: "moon") == "CB··········" and letters(tab) == "············"
}

test "each belt keeps its own marks, through a reload" {
  tab = open_tab("/")
  mark_turns(tab, "FB")
  tab.visit("/?belt=bookmark-2")
  expect letters(tab) == "········"
  tab.visit("/?belt=bookmark-1")
  tab.reload()
  expect letters(tab) == "AD······"
}

test "undo and redo step through the marks, and through starting over" {
  tab = open_tab("/")
  expect tab.is_disabled("Undo") and tab.is_disabled("Redo") and tab.is_disabled("Start over")
  mark_turns(tab, "FF")
  tab.click(stitch(1, 1))
  start_over(tab)
  expect letters(tab) == "········"
  tab.click("Undo")
  expect letters(tab) == "AB······"
  tab.click("Undo")
  expect letters(tab) == "A·······"
  tab.click("Redo")
  expect letters(tab) == "AB······"
  tab.click(turn(3))
  expect tab.is_disabled("Redo")
}

test "two tabs share a belt, and neither can undo the other's work" {
  (one, other) = (open_tab("/"), open_tab("/"))
  one.click(turn(1))
  other.click(turn(2))
  expect letters(one) == "AB······" and one.is_disabled("Undo")
  other.click("Undo")
  expect letters(one) == "A·······" and other.is_disabled("Undo")
}

test "damaged saves don't stop play" {
  tab = open_tab("/")
  damaged = each("nonsense", `{"turns":[[{"pack":7,"row":99},"back"]]}`)
  save_marks_text(tab, "bookmark-1", damaged)
  tab.reload()
  mark_turns(tab, "F")
  expect tallies(tab) == ["0 of 24", "1 of 8"]
}

test "play goes on when nothing can be saved" {
  tab = open_tab("/")
  tab.set_storage_full(true)
  mark_turns(tab, "FF")
  expect letters(tab) == "AB······"
}

test "forward is drawn as an arrow that points down" {
  tab = open_tab("/")
  mark_turns(tab, "FB")
  downward_tip = "path[d*=\"l-7 7-7-7\"]"
  expect tab.count("{turn(1)} .turn-forward {downward_tip}") == 1
  expect tab.count("{turn(2)} .turn-back") == 1 and tab.count("{turn(2)} {downward_tip}") == 0
}
