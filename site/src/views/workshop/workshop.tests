import test_tabs { css, open_tab }
import ../../testing/designing {
  cloth_shown, columns, open_workshop, pack_of, put_in_pack, side, turns_shown,
}
import ../../testing/playing {
  expect_walk, hole, in_chromium, letters, mark_hole, press_all, reading, shapes_in, stitch, tool,
  turn,
}
import ../../testing/samples { chevron }

with test_tabs

test "the cloth is rewoven at a change, which is undone, redone and kept" {
  set_time_limit(120s)
  tab = open_workshop()
  expect cloth_shown(tab) == chevron + chevron and tab.is_disabled(tool("Undo"))
  tab.click(turn(3))
  second = cloth_shown(tab)
  expect letters(tab) == "ABABCDAB" and second[2] == "r> w> w> w> w< w< w< r<"
  expect second[3..] == chevron[1..] + chevron[..2]
  tab.click(tool("Undo"))
  expect cloth_shown(tab) == chevron + chevron
  tab.click(tool("Redo"))
  expect cloth_shown(tab) == second
  tab.reload()
  expect cloth_shown(tab) == second
}

test "a hole takes any of the five colors, and no click leaves anything blank" {
  set_time_limit(120s)
  tab = open_workshop()
  for dye in ["gold", "blue", "green", "white", "red"] {
    mark_hole(tab, 2, "A", dye)
    tab.click(hole(2, "A"))
    expect reading(tab, hole(2, "A")) == dye and reading(tab, stitch(5, 2)) == "{dye}, leaning left"
  }

  // The second click was no step.
  tab.click(tool("Undo"))
  expect reading(tab, hole(2, "A")) == "white"
  tab.click(stitch(2, 1))
  tab.click(hole(1, "A"))
  tab.click(side(1))
  expect reading(tab, side(1)) == "Z" and reading(tab, stitch(1, 1)) == "white, leaning right"
  tab.click(side(1))
  for _ in 0..2 { tab.click(turn(1)) }
  expect reading(tab, stitch(1, 1)) == "white, leaning left"
}

test "the workshop shows shapes" {
  tab = open_workshop()
  expect shapes_in(tab, ".tray") == ""
  tab.click(tool("Shapes for colors"))
  expect shapes_in(tab, ".stitch:first-child") == "dot"
  expect tab.count(css(".tray .shape")) == 5 + 8 * 4 + 8 * 8
}

test "Undo lasts until the workshop is left, or another tab changes the draft" {
  tab = open_workshop()
  tab.click(turn(1))
  other = open_tab("/?workshop")
  expect tab.is_enabled(tool("Undo"))
  other.click(turn(2))
  expect turns_shown(tab) == "BBFFFFFF" and tab.is_disabled(tool("Undo"))
  tab.click(turn(3))
  expect turns_shown(other) == "BBBFFFFF"
  tab.click("Garter")
  expect tab.address() == "/?belt=garter-1" and tab.is_disabled("Start over")
  tab.back()
  expect turns_shown(tab) == "BBBFFFFF" and tab.is_disabled(tool("Undo"))
}

test "a card stays under the pointer as it goes from pack to pack" {
  tab = open_workshop()
  tab.resize(each(360, 1280), 800)
  before = tab.bounding_box(pack_of(8))
  for pack in ["moon", "star"] {
    tab.click(pack_of(8))
    expect columns(tab) == ["sun", pack] and tab.bounding_box(pack_of(8)) == before
  }
}

test "a draft can be designed from the keyboard alone" {
  set_time_limit(120s)
  tab = in_chromium(open_workshop())
  press_all(tab, "1 2 3 4  5 4 3 2  down down down down enter down space space")
  expect tab.is_focused(pack_of(3)) and columns(tab) == ["sun", "star"]
  press_all(tab, "down b f b up right right right right right right up up b backspace h")
  expect tab.is_focused(turn(2))
  expect turns_shown(tab) == "BFFFFFFF" and turns_shown(tab, pack: "star") == "BFBFFFFF"
  expect cloth_shown(tab)[..2] == ["b> b> r< w> w< r< w< w<", "v< g< w> r< r> w> w> w>"]
  tab.press("ctrl+z")
  expect turns_shown(tab) == "FFFFFFFF"
  tab.press("ctrl+shift+z")
  expect turns_shown(tab) == "BFFFFFFF"
}

test "typing the last card's last hole goes on to its stitches" {
  tab = open_workshop()
  tab.focus(hole(8, "D"))
  press_all(tab, "4 b")
  expect reading(tab, hole(8, "D")) == "green" and turns_shown(tab) == "BFFFFFFF"
}

test "keys that are typed in the title leave the board alone" {
  set_time_limit(120s)
  tab = in_chromium(open_workshop())
  tab.click(each(hole(1, "B"), turn(1)))
  before = cloth_shown(tab)
  tab.focus("Title")
  press_all(tab, "f b 2 5 h backspace")
  expect tab.value("Title") == "fb25" and cloth_shown(tab) == before
}

test "the keys still work once the button or the place that had the focus is no more" {
  set_time_limit(120s)
  tab = in_chromium(open_workshop())
  tab.focus("Add a card")
  press_all(tab, "enter enter enter enter ctrl+z")
  expect tab.count(css(".tablet")) == 11
  tab.focus(hole(11, "A"))
  press_all(tab, "ctrl+z down")
  expect tab.is_focused(hole(10, "B"))
}

test "the arrows visit a card's S or Z and its sign, but no top, and in a puzzle only stitches" {
  set_time_limit(120s)
  tab = open_workshop()
  put_in_pack(tab, 8, "moon")
  tab.focus(hole(8, "D"))
  expect_walk(tab, "down", [side(8), pack_of(8), stitch(1, 8)])
  expect_walk(tab, "right", [turn(1), turn(1, pack: "moon"), turn(1, pack: "moon")])
  tab.click("Set as a puzzle")
  tab.focus(stitch(1, 8))
  for key in ["right", "up"] { expect_walk(tab, key, [stitch(1, 8)]) }
  expect_walk(tab, "left", [stitch(1, 7)])
}

test "on a hole only a color's key does anything, and typing goes on down the stitches" {
  tab = open_workshop()
  tab.focus(hole(8, "D"))
  for key in ["backspace", "h", "f"] { expect_walk(tab, key, [hole(8, "D")]) }
  expect cloth_shown(tab) == chevron + chevron and tab.is_disabled(tool("Undo"))
  expect_walk(tab, "3", [stitch(1, 8)])
  expect_walk(tab, "b", [stitch(2, 8)])
  expect reading(tab, hole(8, "D")) == "blue" and turns_shown(tab) == "BFFFFFFF"
  expect [1, 2].map(row => reading(tab, stitch(row, 8)))
    == ["white, leaning left", "blue, leaning right"]
}
