import test_tabs { BrowserTab, css, open_blank_tab, open_tab }
import ../rules/numbered/catalog { first_belt }
import ../rules/workshop/sketch { Sketch }
import ../testing/designing {
  cloth_shown, link_shown, pack_of, set_as, set_starting_draft, side, wear_shown,
}
import ../testing/playing { hole, reach_band, reading, stitch, tool, turn }
import ../testing/saving { save_sketch }

with test_tabs

const plain_heavy = "Heavy: Much is lost, with a little to spare."

fn touch_light() -> BrowserTab {
  tab = set_starting_draft("Light")
  tab.click(stitch(2, 4))
  tab
}

fn set_again(tab: BrowserTab) -> Text {
  tab.click("Workshop")
  tab.click("Set as a puzzle")
  wear_shown(tab)
}

test "touches outlast playing, a reload and a new title, but don't show on a changed turn" {
  set_time_limit(120s)
  tab = touch_light()
  touched = cloth_shown(tab)
  tab.click("Play it")
  tab.click("Workshop")
  tab.reload()
  tab.type("Title", "Ash")
  expect set_again(tab) == "Light: Worn by hand." and reading(tab, stitch(2, 4)) == "lost"
  friend = open_tab(link_shown(tab), browser: "friend")
  expect friend.is_visible("Ash") and cloth_shown(friend) == touched

  tab.click("Back to the draft")
  tab.click(turn(3))
  expect set_again(tab) == plain_heavy
  fresh = open_tab("/?workshop", browser: "fresh")
  fresh.type("Title", "Ash")
  fresh.click(turn(3))
  expect link_shown(tab) == set_as(fresh, "Heavy")
}

test "each kind of change puts the touches by, and undoing it brings them back" {
  set_time_limit(120s)
  tab = touch_light()
  expect link_shown(tab).ends_with(".bb0f86b5")
  (change, is_set_meanwhile) = each(
    (hole(1, "B"), true),
    (side(1), true),
    (pack_of(1), true),
    (turn(8), true),
    (Text("Add a card"), true),
    (Text("Remove a row"), true),
    (turn(3), false),
  )
  tab.click("Back to the draft")
  tab.click(change)
  if is_set_meanwhile {
    expect set_again(tab) == plain_heavy
    tab.click("Back to the draft")
  }

  tab.click(tool("Undo"))
  expect set_again(tab) == "Light: Worn by hand." and link_shown(tab).ends_with(".bb0f86b5")
}

test "the touches follow their draft through Undo and Redo" {
  set_time_limit(120s)
  tab = open_tab("/?workshop")
  tab.click(turn(8))
  tab.type("Title", "Ash")
  _ = set_as(tab, "Light")
  tab.click(stitch(6, 4))
  expect wear_shown(tab) == "Light: Worn by hand."
  tab.click("Back to the draft")
  tab.click(tool("Undo"))
  tab.click(hole(1, "A"))  // It's red already.
  expect tab.value("Title") == "" and set_again(tab) == "Light: Worn by hand."
  tab.click("Back to the draft")
  tab.click(tool("Undo"))
  expect set_again(tab) == plain_heavy and link_shown(tab).ends_with(".99646165")
  tab.click("Back to the draft")
  tab.click(tool("Redo"))
  expect set_again(tab) == "Light: Worn by hand."
}

test "the turns of a pack with no cards, and a refused click in another puzzle, leave the touches" {
  set_time_limit(120s)
  tab = touch_light()
  for step in ["Back to the draft", pack_of(8), turn(8, pack: "moon")] { tab.click(step) }
  expect set_again(tab) == plain_heavy
  tab.click(stitch(2, 2))
  expect tab.count(css(".refusal p")) == 1
  for step in ["Back to the draft", pack_of(8), pack_of(8)] { tab.click(step) }
  expect set_again(tab) == "Light: Worn by hand." and link_shown(tab).ends_with(".bb0f86b5")
}

test "opening a belt in the workshop puts the touches by only if I say yes" {
  set_time_limit(120s)
  (answer, shown) = each(("Keep mine", "Light: Worn by hand."), ("Replace it", plain_heavy))
  tab = touch_light()
  tab.click("Bookmark")
  reach_band(tab, first_belt)
  tab.click("Open in the workshop")
  tab.click(answer)
  expect set_again(tab) == shown
  tab.reload()
  tab.press("ctrl+z")
  expect set_again(tab) == "Light: Worn by hand."
}

test "a wear is kept once its touches are gone" {
  set_time_limit(120s)
  tab = touch_light()
  tab.reload()
  _ = set_again(tab)
  tab.click(each(stitch(2, 4), "Light"))
  expect wear_shown(tab) == "Light: Plenty is left to go on."
  expect link_shown(tab).ends_with(".3b409ba1")
  expect set_again(tab) == "Light: Plenty is left to go on."
}

test "two tabs share their touches, and a change to the draft in one puts them by in both" {
  set_time_limit(120s)
  tab = touch_light()
  other = open_tab("/?workshop")
  expect set_again(other) == "Light: Worn by hand."
  other.click(stitch(1, 1))
  tab.click(stitch(8, 8))
  expect [stitch(2, 4), stitch(1, 1), stitch(8, 8)].map(it => reading(other, it))
    == ["lost", "red, leaning left", "lost"]
  expect link_shown(tab) == link_shown(other)

  // This takes away the row that the first tab's cursor is in.
  other.click("Back to the draft")
  other.click("Remove a row")
  expect wear_shown(tab) == plain_heavy and link_shown(tab) == set_as(other, "Heavy")
  expect tab.attribute(stitch(1, 1), "tabindex") == "0"
}

// It's Heavy, with row 2, card 4 lost.
const written_out = `{"wear":"heavy","code":".a.aaaabbbb.aaaaaaacqeqarrfrpqeqrfrrpqqefrrrdppppppdaaaqraaraaaaraaraaqaaaaa.192b7c71"}`

test "saved touches are read back, unless they're damaged or are another draft's" {
  set_time_limit(120s)
  tab = open_tab("/?workshop")
  for damaged in ["null", "\{", written_out.replace("qeqa", "aeqa")] {
    tab.store(:local, "touches", damaged)
    expect set_again(tab) == plain_heavy and link_shown(tab).ends_with(".99646165")
  }

  tab.store(:local, "touches", written_out)
  expect set_again(tab) == "Heavy: Worn by hand." and reading(tab, stitch(2, 4)) == "lost"
  save_sketch(tab, Sketch.starting().changed(:turn(7, :sun, :back)))
  expect set_again(tab) == plain_heavy
}

test "a belt can be touched when nothing can be saved" {
  tab = set_starting_draft("Heavy")
  tab.set_storage_full(true)
  tab.click(stitch(2, 4))
  tab.click(stitch(1, 1))
  expect reading(tab, stitch(2, 4)) == "lost" and reading(tab, stitch(1, 1)) == "red, leaning left"
  expect set_as(tab, "Bare").ends_with(".5915435f")
}

fn turn_row_3_and_set(tab: BrowserTab) -> Text {
  tab.click("Workshop")
  tab.click(turn(3))
  set_again(tab)
}

test "touches wait for their draft, until a wear is pressed in another's puzzle" {
  set_time_limit(120s)
  tab = touch_light()
  expect turn_row_3_and_set(tab) == plain_heavy
  tab.click("Back to the draft")
  tab.reload()
  expect turn_row_3_and_set(tab) == "Light: Worn by hand."
  expect link_shown(tab).ends_with(".bb0f86b5")
  _ = turn_row_3_and_set(tab)
  tab.click("Bare")
  expect turn_row_3_and_set(tab) == plain_heavy and link_shown(tab).ends_with(".99646165")
}

test "the wear that I tried is the one that I send" {
  set_time_limit(120s)
  tab = set_starting_draft("Bare")
  tab.click("Play it")
  tab.click("Workshop")
  tab.reload()
  expect set_again(tab) == "Bare: Nothing is left to spare."
  expect link_shown(tab).ends_with(".5915435f")
  expect turn_row_3_and_set(tab) == plain_heavy
}

test "touches that an earlier visit saved come back with their wear" {
  tab = open_blank_tab()
  tab.store(
    :local,
    "touches",
    `{"wear":"light","code":".a.aaaabbbb.aaaaaaacqeqarrfrqqeqrfrrqqqefrrrdqqqrrrfaaqqrrfraaaqrfrraaqefrrr.bb0f86b5"}`,
  )
  tab.visit("/")
  expect set_again(tab) == "Light: Worn by hand." and reading(tab, stitch(2, 4)) == "lost"
  expect link_shown(tab).ends_with(".bb0f86b5")
}
