import test_tabs { BrowserTab, css, open_tab }
import ../rules/numbered/catalog { first_belt }
import ../testing/designing {
  card_count, card_dyes, copy_to_workshop, open_in_workshop, open_workshop, turns_shown,
}
import ../testing/playing { reach_band, start_over, tool, turn }
import ../testing/saving { save_restored }

with test_tabs

const question = "Replace your workshop's draft with this one?"

fn open_restored_bookmark() -> BrowserTab {
  tab = open_workshop()
  tab.click(turn(3))
  tab.click("Bookmark")
  expect not tab.is_visible("Open in the workshop")
  reach_band(tab, first_belt)
  tab
}

test "declining to open a belt in the workshop keeps my draft" {
  set_time_limit(120s)
  tab = open_restored_bookmark()
  tab.click("Open in the workshop")
  expect tab.is_visible(question) and tab.is_focused("Keep mine")
  expect tab.has_text(css("dialog"), "even after a reload, until you change the copy or replace it")
  answer = each("Keep mine", "escape", "back")
  match answer {
    "escape" => tab.press(answer)
    "back" => tab.back()
    else => tab.click(answer)
  }

  expect tab.count(css("dialog")) == 0
  tab.click("Workshop")
  expect card_count(tab) == 8 and turns_shown(tab) == "FFBFFFFF"
}

test "accepting copies the belt's draft and title, and can be undone" {
  set_time_limit(120s)
  tab = open_restored_bookmark()
  open_in_workshop(tab)
  expect tab.value("Title") == "Bookmark no. 1" and card_count(tab) == 6
  expect card_dyes(tab, 1) == "white gold white red" and turns_shown(tab) == "FFFBFFFF"
  tab.press("ctrl+z")
  expect tab.value("Title") == "" and card_count(tab) == 8 and turns_shown(tab) == "FFBFFFFF"
}

test "playing a belt, and starting it over, saves nothing for the workshop" {
  tab = open_tab("/")
  tab.click(turn(1))
  tab.press("ctrl+z")
  tab.press("2")
  tab.press("b")
  start_over(tab)
  expect tab.stored(:local, "workshop") is none
  tab.click("Workshop")
  expect turns_shown(tab) == "FFFFFFFF" and tab.is_disabled(tool("Undo"))
  tab.click(turn(1))
  expect tab.stored(:local, "workshop") is not none
}

fn replace_mine() -> BrowserTab {
  tab = open_tab("/?workshop")
  tab.type("Title", "Mine")
  tab.click(turn(3))
  save_restored(tab, first_belt)
  copy_to_workshop(tab, first_belt)
  tab
}

fn draft_shown(tab: BrowserTab) -> (Text, Int, Text) {
  (tab.value("Title"), card_count(tab), turns_shown(tab))
}

test "Undo brings back a replaced draft after Back, Forward and a reload" {
  set_time_limit(120s)
  tab = replace_mine()
  tab.back()
  tab.forward()
  tab.reload()
  expect tab.value("Title") == "Bookmark no. 1" and tab.is_enabled(tool("Undo"))
  tab.click(tool("Undo"))
  expect draft_shown(tab) == ("Mine", 8, "FFBFFFFF")
  tab.click(tool("Redo"))
  expect draft_shown(tab) == ("Bookmark no. 1", 6, "FFFBFFFF")
}

test "replacing a belt's copy with itself, and playing it, lose nothing" {
  set_time_limit(120s)
  tab = replace_mine()
  copy_to_workshop(tab, first_belt)
  for step in ["Set as a puzzle", "Play it", "Workshop"] { tab.click(step) }
  expect tab.is_enabled(tool("Undo"))
  tab.click(tool("Undo"))
  expect draft_shown(tab) == ("Mine", 8, "FFBFFFFF")
}

// The name and the text are written out, since they're what's in players' browsers.
test "a replaced draft is read back, unless its save is damaged" {
  card = `{"dyes":["red","gold","blue","green"],"twist":"s","emblem":"sun"}`
  row = `["back","forward","forward"]`
  cloth = `"cards":[` + [card; 4].join(",") + `],"rows":[` + [row; 4].join(",") + "]}"
  (own, belts) = (`{"title":"Mine",` + cloth, `{"title":"Ash",` + cloth)
  written = `{"before":` + own + `,"after":` + belts + "}"
  tab = open_tab("/?workshop")
  tab.store(:local, "workshop", belts)
  tab.store(:local, "replaced-draft", written.replace("Mine", "Mine".repeat(11)))
  expect tab.value("Title") == "Ash" and tab.is_disabled(tool("Undo"))
  tab.store(:local, "replaced-draft", written)
  tab.click(tool("Undo"))
  expect draft_shown(tab) == ("Mine", 4, "BBBB")
}

test "Undo brings back a replaced draft when nothing can be saved" {
  set_time_limit(120s)
  tab = open_restored_bookmark()
  tab.set_storage_full(true)
  open_in_workshop(tab)
  expect card_count(tab) == 6
  tab.click(tool("Undo"))
  expect draft_shown(tab) == ("", 8, "FFBFFFFF")
}

test "a replaced draft is out of reach while the copy has another title" {
  set_time_limit(120s)
  tab = replace_mine()
  tab.type("Title", "Ash")
  tab.reload()
  expect tab.is_disabled(tool("Undo"))
  tab.type("Title", "Bookmark no. 1")
  tab.reload()
  tab.click(tool("Undo"))
  expect tab.value("Title") == "Mine" and tab.is_disabled(tool("Undo"))
}
