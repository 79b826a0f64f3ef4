import test_tabs { css, open_tab }
import ./designing { cloth_shown, columns, open_workshop, pack_of, side, turns_shown }
import ./playing { hole, letters, mark_hole, reading, shapes_in, stitch, tool, turn }

with test_tabs

const chevron: List<Text> = [
  "r< w< w< w< w> w> w> r>",
  "w< r< w< w< w> w> r> w>",
  "w< w< r< w< w> r> w> w>",
  "w< w< w< r< r> w> w> w>",
]

test "the cloth is rewoven at a change, which is undone, redone and kept" {
  set_time_limit(120s)
  tab = open_workshop()
  expect cloth_shown(tab) == chevron + chevron and tab.is_disabled(tool("Undo"))
  tab.click(turn(3))
  second = cloth_shown(tab)
  expect letters(tab) == "ABABCDAB" and second[2] == "r> w> w> w> w< w< w< r<"
  expect second[3..] == chevron[1..] + chevron[..2]
  tab.click(tool("Undo"))
  expect cloth_shown(tab) == chevron + chevron
  tab.click(tool("Redo"))
  expect cloth_shown(tab) == second
  tab.reload()
  expect cloth_shown(tab) == second
}

test "a hole takes any of the five colors, and no click leaves anything blank" {
  set_time_limit(120s)
  tab = open_workshop()
  for dye in ["gold", "blue", "green", "white", "red"] {
    mark_hole(tab, 2, "A", dye)
    tab.click(hole(2, "A"))
    expect reading(tab, hole(2, "A")) == dye and reading(tab, stitch(5, 2)) == "{dye}, leaning left"
  }

  // The second click was no step.
  tab.click(tool("Undo"))
  expect reading(tab, hole(2, "A")) == "white"
  tab.click(stitch(2, 1))
  tab.click(hole(1, "A"))
  tab.click(side(1))
  expect reading(tab, side(1)) == "Z" and reading(tab, stitch(1, 1)) == "white, leaning right"
  tab.click(side(1))
  for _ in 0..2 { tab.click(turn(1)) }
  expect reading(tab, stitch(1, 1)) == "white, leaning left"
}

test "the workshop shows shapes" {
  tab = open_workshop()
  expect shapes_in(tab, ".tray") == ""
  tab.click(tool("Shapes for colors"))
  expect shapes_in(tab, ".stitch:first-child") == "dot"
  expect tab.count(css(".tray .sign")) == 5 + 8 * 4 + 8 * 8
}

test "Undo lasts until the workshop is left, or another tab changes the draft" {
  tab = open_workshop()
  tab.click(turn(1))
  other = open_tab("/?workshop")
  expect tab.is_enabled(tool("Undo"))
  other.click(turn(2))
  expect turns_shown(tab) == "BBFFFFFF" and tab.is_disabled(tool("Undo"))
  tab.click(turn(3))
  expect turns_shown(other) == "BBBFFFFF"
  tab.click("Garter")
  expect tab.address() == "/?belt=garter-1" and tab.is_disabled("Start over")
  tab.back()
  expect turns_shown(tab) == "BBBFFFFF" and tab.is_disabled(tool("Undo"))
}

test "a card stays under the pointer as it goes from pack to pack" {
  tab = open_workshop()
  tab.resize(each(360, 1280), 800)
  before = tab.bounding_box(pack_of(8))
  for pack in ["moon", "star"] {
    tab.click(pack_of(8))
    expect columns(tab) == ["sun", pack] and tab.bounding_box(pack_of(8)) == before
  }
}
