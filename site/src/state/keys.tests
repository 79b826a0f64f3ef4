import test_tabs { css, open_tab, role }
import ../rules/numbered/catalog { BeltId }
import ../rules/numbered/pattern { design }
import ../rules/weaving { Dye }
import ../testing/playing {
  advice, expect_walk, hole, letters, press_all, reading, stitch, top, turn,
}

with test_tabs

test "the first belt can be restored from the keyboard alone" {
  tab = open_tab("/")
  press_all(tab, "3 2 3 1  1 3 2 3  3 1 3 2  3 1 3 2  1 3 2 3  3 2 3 1")
  expect tab.is_focused(stitch(1, 6))
  press_all(tab, "f f f b f f f f")
  expect advice(tab)[0] == "Restored"
}

test "the arrows cross from the threading to the plan, and stop at the edges" {
  tab = open_tab("/")
  tab.click(hole(6, "A"))
  press_all(tab, "up right")
  expect tab.is_focused(hole(6, "A"))
  press_all(tab, "down down down down right up")
  expect tab.is_focused(turn(1))
  press_all(tab, "right right down")
  expect tab.is_focused(top(2)) and tab.count(css(".spot[tabindex=\"0\"]")) == 1
}

test "keys rub out, undo, redo and ask for a hint" {
  tab = open_tab("/")
  tab.press("f")
  expect letters(tab) == "········"
  tab.click(turn(1))
  press_all(tab, "f b up backspace")
  expect letters(tab) == "A·······"
  tab.press("ctrl+z")
  expect reading(tab, turn(2)) == "back"
  press_all(tab, "ctrl+shift+z h")
  expect reading(tab, turn(2)) == "blank" and tab.is_visible("Mark it")
}

test "a number that has no spool does nothing" {
  tab = open_tab("/")
  tab.press("4")
  expect reading(tab, hole(1, "A")) == "blank"
}

test "an arrow with Alt is left to the browser" {
  tab = open_tab("/")
  tab.click(stitch(1, 2))
  tab.press("alt+down")
  expect tab.is_focused(stitch(1, 2))
}

test "the keys work straight after reading about them" {
  tab = open_tab("/")
  tab.click(turn(1))
  tab.click("How to play")
  tab.press("escape")
  tab.press("ctrl+z")
  expect reading(tab, turn(1)) == "blank"
}

test "the keys work straight after choosing a kind of belt" {
  tab = open_tab("/")
  tab.click("Garter")
  tab.press("h")
  expect tab.is_visible("Mark it")
}

test "the keys are heard whichever control has the focus" {
  tab = open_tab("/?belt=bookmark-2")
  press_all(tab, "1 1 ctrl+z")
  links = ["Bookmark", "Garter", "Girdle", "Sash", "Workshop", "Previous belt", "Next belt"]
  buttons = ["How to play", "Chest", "Shapes for colors", "Undo", "Redo", "Start over", "Hint"]
  controls = links.map(name => role(:link, name))
    + buttons.map(name => role(:button, name))
    + [1, 2, 3].map(spool => css(".spool:nth-child({spool})"))
  expect controls.size == tab.count(css("a, button:not(.spot)"))

  for control in controls {
    tab.focus(control)
    tab.press("h")
    expect (control, tab.count(css(".hinting"))) == (control, 1)
    tab.press("h")
  }
}

// A screen reader moves the focus without a click, and so does a press that slides off its button.
test "a key doesn't rub out a spot that the focus has left" {
  tab = open_tab("/")
  tab.click(turn(5))
  tab.click(turn(2))
  tab.focus(turn(5))
  tab.press("backspace")
  expect (reading(tab, turn(2)), reading(tab, turn(5))) == ("forward", "blank")
}

test "whichever spot is given the focus becomes the cursor, and isn't marked" {
  set_time_limit(120s)
  tab = open_tab("/?belt=garter-1")
  spots = [1, 4, 8].flat_map(card => [hole(card, "D"), stitch(1, card), hole(card, "A")])
    + ["sun", "moon"].flat_map(pack => [turn(12, pack: pack), top(1, pack: pack)])
  for spot in spots {
    tab.focus(spot)
    expect tab.count(css(".current")) == 1 and tab.count("{spot}.current") == 1
  }

  expect tab.is_disabled("Start over")
}

test "a belt of three packs and four dyes can be restored from the keyboard alone" {
  set_time_limit(120s)
  draft = design(BeltId { kind: :sash, number: 1 })
  tab = open_tab("/?belt=sash-1")
  spools: List<Dye> = [:red, :gold, :blue, :white]
  for dyes in draft.threading {
    for dye in dyes {
      tab.press("{(spools.find(dye) else panic("it has a spool")) + 1}")
    }
  }

  // The first pack is typed from its last card's stitches, and the others from the plan.
  for pack, turns in draft.plan {
    for turn in turns {
      tab.press(if turn == :forward { "f" } else { "b" })
    }

    if pack < 2 { press_all(tab, "up ".repeat(15) + "right ".repeat(3 - pack)) }
  }

  expect advice(tab)[0] == "Restored"
}

// The cursor's claims share their grid with its code, and can't tell how that grid is drawn.
test "the right arrow goes across the belt and the plan in the order that they're drawn" {
  set_time_limit(120s)
  tab = open_tab("/?belt=sash-1")
  drawn = tab.bounding_boxes(css(".spot[aria-label^=\"Row 3,\"]")).sorted_by(box => box.x)
  expect drawn.size == 12 + 2 * 3
  tab.click(stitch(3, 1))
  for box in drawn {
    expect tab.bounding_box(css(".current")) == box
    tab.press("right")
  }
}

test "the arrows pass over a card's S or Z, and visit each pack's turn and top" {
  tab = open_tab("/?belt=garter-1")
  tab.focus(hole(8, "D"))
  expect_walk(tab, "right", [hole(8, "D")])
  expect_walk(tab, "down", [stitch(1, 8)])
  last = top(1, pack: "moon")
  expect_walk(tab, "right", [turn(1), top(1), turn(1, pack: "moon"), last, last])
  expect_walk(tab, "up", [last])
}

test "typing goes on to the next card, from the last card to its stitches, and down the rows" {
  tab = open_tab("/?belt=bookmark-1")
  tab.focus(hole(5, "D"))
  expect_walk(tab, "5", [hole(5, "D")])
  expect reading(tab, hole(5, "D")) == "blank"
  expect_walk(tab, "2", [hole(6, "A")])
  expect_walk(tab, "f", [hole(6, "A")])
  expect reading(tab, hole(5, "D")) == "gold" and letters(tab) == "········"
  tab.focus(hole(6, "D"))
  expect_walk(tab, "3", [stitch(1, 6)])
  expect_walk(tab, "b", [stitch(2, 6)])
  expect reading(tab, hole(6, "D")) == "white" and reading(tab, turn(1)) == "back"
}
