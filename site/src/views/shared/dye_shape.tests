import test_tabs { BrowserTab, css, open_tab }
import ../../rules/numbered/catalog { first_belt }
import ../../testing/playing {
  first_turns, hole, mark_hole, mark_turns, open_band, restore_first_belt, shapes_in,
  thread_first_belt, tool,
}

with test_tabs

fn stitch_at(row: Int, card: Int) -> Text { ".stitch:nth-child({(row - 1) * 6 + card})" }

fn shapes_in_row(tab: BrowserTab, row: Int) -> List<Text> {
  [1, 2, 3, 4, 5, 6].map(card => shapes_in(tab, stitch_at(row, card)))
}

test "a mend that has a color shows its shape" {
  set_time_limit(120s)
  tab = open_tab("/")
  tab.click(tool("Shapes for colors"))
  mark_turns(tab, first_turns[..7])
  expect shapes_in_row(tab, 2) == ["", "", "", "", "", ""]
  thread_first_belt(tab)
  expect shapes_in_row(tab, 2) == ["triangle", "bar", "dot", "dot", "bar", "triangle"]
  tab.click(tool("Shapes for colors"))
  expect shapes_in_row(tab, 2) == ["", "", "", "", "", ""]
}

// In row 8, card 3 is frayed and red, and card 6 is faded.
test "a stitch's own color keeps its shape, and a faded stitch takes its mend's" {
  tab = open_tab("/")
  tab.click(tool("Shapes for colors"))
  mark_turns(tab, first_turns)
  for card in [3, 4, 6] { mark_hole(tab, card, "B", "white") }
  expect shapes_in_row(tab, 8) == ["triangle", "bar", "dot", "dot", "bar", "bar"]
  expect tab.count(css("{stitch_at(8, 3)} .mend.dye-white")) == 1
  expect [3, 4, 6].map(card => tab.count(css("{stitch_at(8, card)} .of-mend"))) == [0, 0, 1]
}

test "a restored belt has every shape, and no mends" {
  tab = open_tab("/")
  tab.click(tool("Shapes for colors"))
  restore_first_belt(tab)
  expect tab.count(css(".belt .shape")) == 48 and tab.count(css(".of-mend")) == 0
}

fn shapes_in_hand(tab: BrowserTab) -> List<Text> {
  [1, 2, 3, 4].map(at => {
    eye = ".inspector .eye:nth-of-type({at})"
    "{tab.texts(css(eye)).join("")} {shapes_in(tab, eye)}".trim()
  })
}

test "the card in hand shows each threaded hole's shape, with its letter" {
  set_time_limit(120s)
  tab = open_tab("/")
  tab.click(tool("Shapes for colors"))
  mark_hole(tab, 2, "C", "gold")
  expect shapes_in_hand(tab) == ["A", "B", "C triangle", "D"]
  tab.click(hole(2, "C"))
  thread_first_belt(tab)
  mark_turns(tab, first_turns[..7])
  tab.focus(hole(1, "A"))
  expect shapes_in_hand(tab) == ["A bar", "B triangle", "C bar", "D dot"]
  tab.click(tool("Shapes for colors"))
  expect shapes_in_hand(tab) == ["A", "B", "C", "D"]
}

fn shapes_in_chart_row_a(tab: BrowserTab) -> List<Text> {
  [1, 2, 3, 4, 5, 6].map(
    card => shapes_in(tab, ".threading-chart tr:nth-child(2) td:nth-of-type({card})")
  )
}

test "the band's screen has the same switch, which puts shapes in its chart and isn't printed" {
  set_time_limit(120s)
  switch = tool("Shapes for colors")
  tab = open_band(first_belt)
  expect shapes_in_chart_row_a(tab) == ["", "", "", "", "", ""]
  tab.click(switch)
  expect shapes_in_chart_row_a(tab) == ["bar", "dot", "bar", "bar", "dot", "bar"]
  expect tab.is_visible(switch) and tab.attribute(switch, "aria-pressed") == "true"
  expect shapes_in(tab, ".strip") == "" and shapes_in(tab, ".scene") == ""

  tab.set_printing(true)
  expect tab.bounding_boxes(css(".threading-chart .shape")).count(box => box.width > 5.0) == 24
  expect not tab.is_visible(switch)
  tab.set_printing(false)
  tab.click("Back to the belt")
  expect tab.attribute(switch, "aria-pressed") == "true" and tab.count(css(".belt .shape")) == 48
}
