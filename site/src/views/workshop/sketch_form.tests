import test_tabs { BrowserTab, css }
import ../../testing/designing {
  card_count, cloth_shown, columns, open_workshop, pack_of, put_in_pack, side, turns_shown,
}
import ../../testing/playing { hole, reading, tool, turn }

with test_tabs

fn counts(tab: BrowserTab) -> List<Text> { tab.texts(css(".stepper output")) }

test "new cards and rows copy the last, and an empty pack's turns wait for it" {
  set_time_limit(120s)
  tab = open_workshop()
  for _ in 0..4 { tab.click("Add a card") }
  for card in 9..=12 {
    spots = [side(card), pack_of(card)] + ["A", "B", "C", "D"].map(at => hole(card, at))
    expect spots.map(spot => reading(tab, spot)) == ["Z", "sun", "red", "white", "white", "white"]
  }

  expect card_count(tab) == 12 and tab.is_disabled("Add a card")
  put_in_pack(tab, 12, "star")
  tab.click(turn(8, pack: "star"))
  expect columns(tab) == ["sun", "star"]
  put_in_pack(tab, 12, "sun")
  expect columns(tab) == ["sun"]
  put_in_pack(tab, 12, "star")
  expect turns_shown(tab, pack: "star") == "FFFFFFFB"
  tab.click("Add a row")
  expect turns_shown(tab) == "FFFFFFFFF" and turns_shown(tab, pack: "star") == "FFFFFFFBB"
  expect counts(tab) == ["12 cards", "9 rows"]
}

test "the counts stop at their limits, and the cursor outlasts its place" {
  set_time_limit(120s)
  tab = open_workshop()
  put_in_pack(tab, 8, "moon")
  for _ in 0..8 { tab.click("Add a row") }
  expect counts(tab) == ["8 cards", "16 rows"] and tab.is_disabled("Add a row")
  tab.click(turn(16, pack: "moon"))
  for _ in 0..4 { tab.click("Remove a card") }
  for _ in 0..12 { tab.click("Remove a row") }
  expect tab.is_disabled("Remove a card") and tab.is_disabled("Remove a row")
  expect cloth_shown(tab) == ["r< w< w< w<", "w< r< w< w<", "w< w< r< w<", "w< w< w< r<"]
  expect tab.count("{turn(4)}.current") == 1 and tab.count(css(".spot[tabindex=\"0\"]")) == 1
}

test "the title is cut at forty characters, and is kept" {
  set_time_limit(120s)
  letter = each("W", "🧶")
  tab = open_workshop()
  expect tab.value("Title") == "" and tab.attribute("Title", "placeholder") == "Untitled"
  for typed in [41, 42] {
    tab.type("Title", letter.repeat(typed))
    expect tab.value("Title") == letter.repeat(40)
  }

  tab.reload()
  expect tab.value("Title") == letter.repeat(40)
}

test "a spell of typing in the title is undone as one step" {
  tab = open_workshop()
  for typed in ["A", "As", "Ash"] { tab.type("Title", typed) }
  tab.focus(turn(1))
  for typed in ["Ash ", "Ash tree"] { tab.type("Title", typed) }
  tab.click(turn(1))
  for expected in ["Ash tree", "Ash", ""] {
    tab.click(tool("Undo"))
    expect tab.value("Title") == expected and turns_shown(tab) == "FFFFFFFF"
  }

  expect tab.is_disabled(tool("Undo"))
}
