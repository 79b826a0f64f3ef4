// A puzzle's whole way, from the workshop to a player's chest.
import test_tabs { BrowserTab, css, open_tab }
import ../rules/numbered/catalog { first_belt }
import ../testing/designing {
  card_dyes, cloth_shown, columns, open_in_workshop, open_workshop, put_in_pack, set_as,
}
import ../testing/playing {
  advice, belt_title, hole, mark_hole, mark_turns, open_band, press_all, reading, take_all_hints,
  tallies, turn, unfinished_shown, wait_for_band,
}

with test_tabs

test "twelve cards in the sun and star packs have no moon, on the sheet or the puzzle's board" {
  set_time_limit(120s)
  tab = open_workshop()
  for _ in 0..4 { tab.click("Add a card") }
  put_in_pack(tab, 12, "star")
  tab.click(turn(8, pack: "star"))
  tab.click("Weave the band")
  expect tab.texts(css(".plan-chart th[scope=\"row\"]")) == ["Row", "sun", "star"]
  expect tab.count(css(".pack-moon")) == 0 and tab.count(css(".pack-star")) == 2
  tab.visit("/?workshop")
  tab.visit(set_as(tab, "Heavy"))
  expect columns(tab) == ["sun", "star"] and tallies(tab) == ["0 of 48", "0 of 16"]
  tab.click(turn(8, pack: "star"))
  expect tab.has_text(css(".inspector"), "In the star pack")
}

test "a friend opens my link in another browser, and restores my draft" {
  set_time_limit(240s)
  title = "Frühling & <Söhne> #1?"
  mine = open_workshop()
  press_all(mine, "1 2 3 4")
  mine.type("Title", title)
  link = set_as(mine, "Bare")

  tab = open_tab(link, browser: "friend")
  expect belt_title(tab) == title and cloth_shown(tab) == cloth_shown(mine)
  expect tallies(tab) == ["0 of 32", "0 of 8"] and tab.count(css(".spool")) == 5
  press_all(tab, "1 2 3 4 5")
  expect card_dyes(tab, 1) == "red gold blue green" and reading(tab, hole(2, "A")) == "white"
  for _ in 0..5 { tab.press("ctrl+z") }

  take_all_hints(tab)
  wait_for_band()
  expect tab.texts(css(".finale h2")) == ["{title}, restored"]
  expect tab.texts(css(".swatch")).chunks(8).map(row => row.join(" ")) == [
    "red white white white white white white red",
    "gold red white white white white red white",
    "blue white red white white red white white",
    "green white white red red white white white",
  ]
  expect tab.texts(css(".plan-chart td")) == List<Text>.filled(8, "forward")
  tab.click("Chest")
  expect tab.texts(css("dialog li")) == [title]
  tab.click("Close")
  tab.click("Workshop")
  expect card_dyes(tab, 1) == "red white white white" and tab.value("Title") == ""
}

fn look_in_chest(tab: BrowserTab) -> List<Text> {
  tab.click("Chest")
  listed = unfinished_shown(tab)
  tab.click("Close")
  listed
}

test "each link has its own marks, which no change to the draft and no damaged link disturbs" {
  set_time_limit(240s)
  tab = open_workshop()
  tab.type("Title", "Ash")
  var links: List<Text> = [set_as(tab, "Light"), set_as(tab, "Bare")]
  tab.click("Back to the draft")
  tab.type("Title", "Alder")
  links.push(set_as(tab, "Light"))
  var belts = List<List<Text>>()
  for at, link in links {
    tab.visit(link)
    belts.push(cloth_shown(tab))
    mark_turns(tab, "F".repeat(at + 1))
  }

  tab.visit("/?belt=sash-40")
  tab.click(turn(1))
  listed = look_in_chest(tab)
  expect listed[..2] == ["Sash no. 40, 0 of 48, 1 of 48", "Alder, 0 of 32, 3 of 8"]
  expect listed[2..].sorted() == ["Ash, 0 of 32, 1 of 8", "Ash, 0 of 32, 2 of 8"]

  tab.click("Workshop")
  tab.click(turn(2))
  tab.click("Remove a card")
  for at, link in links {
    tab.click("Chest")
    tab.click(css(".unfinished [href=\"{link[1..]}\"]"))
    expect tallies(tab)[1] == "{at + 1} of 8" and cloth_shown(tab) == belts[at]
  }

  first = links[0]
  middle = (first.size + "/?puzzle=".size) / 2
  changed = "{first[..middle]}{if first[middle] == 'a' { "b" } else { "a" }}{first[middle + 1..]}"
  for damaged in [first[..first.size - 1], first[..first.size - 20], changed] {
    tab.visit(damaged)
    expect tab.is_visible("This link is damaged.") and look_in_chest(tab) == listed
  }
}

test "a puzzle made from a numbered belt is apart from that belt" {
  set_time_limit(120s)
  tab = open_band(first_belt)
  open_in_workshop(tab)
  mark_hole(tab, 1, "A", "blue")
  tab.click("Set as a puzzle")
  tab.click("Play it")
  expect belt_title(tab) == "Bookmark no. 1" and tab.is_visible("Pick up blue")
  expect tallies(tab) == ["0 of 24", "0 of 8"] and not tab.is_visible("See its band")
  tab.visit("/?belt=bookmark-1")
  expect advice(tab)[0] == "Restored" and tab.count(css(".tray .dye-blue")) == 0
}
