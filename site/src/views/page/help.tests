import test_tabs { css, open_tab }
import ../../testing/playing { drawn, letters, turn }

with test_tabs

test "the practice card weaves by the rules, and leaves the belt alone" {
  tab = open_tab("/")
  tab.click(turn(1))
  tab.click("How to play")
  for way in ["forward", "forward", "back", "back"] { tab.click("Turn {way}") }
  expect tab.texts(css(".practice li"))
    == ["forward to B", "forward to C", "forward to D", "forward to A", "back to D", "back to C"]
  expect drawn(tab, ".practice li:first-child use") == "dye-gold lean-left"
  expect drawn(tab, ".practice li:last-child use") == "dye-blue lean-right"
  expect tab.texts(css(".practice .uppermost")) == ["C"]
  tab.press("b")
  tab.press("escape")
  expect tab.count(css("dialog")) == 0 and letters(tab) == "A·······"
}

test "the help explains the workshop, and lists a key for each of five spools" {
  tab = open_tab("/?workshop")
  tab.click("How to play")
  expect tab.is_visible("The workshop") and tab.has_text(css("dialog"), "Set as a puzzle")
  expect tab.has_text(css("dialog"), "Click a whole stitch to wear it away")
  expect tab.is_visible("Thread the fifth color")
}
