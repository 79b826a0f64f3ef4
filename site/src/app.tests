import test_tabs { css, open_blank_tab, open_tab }
import ./rules/numbered/catalog { BeltId, first_belt }
import ./testing/playing {
  belt_title, hole, letters, mark_turns, open_band, reading, restore_first_belt, start_over, stitch,
  top, turn, wait_for_band,
}
import ./testing/saving { save_restored }

with test_tabs

test "the address chooses the belt, and a bad one gives the first" {
  tab = open_tab("/?belt=scarf-9")
  expect belt_title(tab) == "Bookmark no. 1"
    and tab.count(css("[aria-label=\"Previous belt\"]")) == 0
  tab.visit("/?belt=garter-999")
  expect belt_title(tab) == "Garter no. 999" and tab.count(css(".stitch")) == 8 * 12
  expect tab.count(css("[aria-label=\"Next belt\"]")) == 0
  tab.click("Previous belt")
  expect belt_title(tab) == "Garter no. 998"
}

test "moving to a smaller belt leaves the cursor, the hint and the undo steps behind" {
  tab = open_tab("/")
  tab.click("Sash")
  mark_turns(tab, "F", pack: "star")
  tab.click(stitch(16, 12))
  tab.click("Hint")
  tab.back()
  expect belt_title(tab) == "Bookmark no. 1" and letters(tab) == "········"
  expect tab.is_disabled("Undo") and tab.count(css(".hinted")) == 0
}

test "the page opens at the last belt, but doesn't follow another tab" {
  first = open_tab("/")
  second = open_tab("/?belt=garter-4")
  second.click("Next belt")
  expect belt_title(first) == "Bookmark no. 1" and belt_title(open_tab("/")) == "Garter no. 5"
}

test "a restored belt goes in the chest once, and stays when it's started over" {
  set_time_limit(120s)
  tab = open_tab("/")
  tab.click("Chest")
  expect tab.count(css("dialog .empty")) == 1
  tab.click("Close")
  restore_first_belt(tab)
  tab.reload()
  start_over(tab)
  tab.click("Garter")
  tab.click("Chest")
  expect tab.texts(css("dialog li")) == ["Bookmark no. 1"] and tab.count(css("dialog .empty")) == 0

  // The belt's own band is six cards wide, and the first stitch of its second card is red.
  expect tab.attribute(css("dialog .cloth"), "viewBox") == "0 -4 960 128"
  expect tab.count(css("dialog .dye-red > .layer-body[d^=\"M10 90m\"]")) == 1
  tab.click("Bookmark no. 1")
  expect belt_title(tab) == "Bookmark no. 1" and tab.count(css("dialog")) == 0
}

test "a belt in the chest can be printed again after it's started over" {
  tab = open_tab("/")
  save_restored(tab, first_belt)
  start_over(tab)
  tab.click("Garter")
  tab.click("Chest")
  tab.click("Bookmark no. 1")
  tab.click("See its band")
  expect tab.is_visible("Print the band")
}

test "the links lead to belts that are still to be restored" {
  tab = open_band(BeltId { kind: :garter, number: 1 })
  tab.click("Another garter")
  expect belt_title(tab) == "Garter no. 2"
  tab.click("Bookmark")
  restore_first_belt(tab)
  wait_for_band()
  tab.click("Try a garter")
  expect belt_title(tab) == "Garter no. 2"
}

test "the address comes to name the open belt" {
  expect open_tab("/").address() == "/?belt=bookmark-1"
}

test "no order of clicks breaks the page" {
  set_time_limit(300s)
  open_tab("/").run_random_steps(150)
}

test "no order of clicks breaks the workshop" {
  set_time_limit(300s)
  open_tab("/?workshop").run_random_steps(100)
}

// The names and the text are written out, since they're what's in players' browsers already.
test "what an earlier visit saved is still read" {
  marks = `{"threads":[[{"card":2,"hole":"b"},"gold"]],`
    + `"turns":[[{"pack":1,"row":1},"back"]],`
    + `"tops":[[{"pack":0,"row":4},"c"]]}`
  tab = open_blank_tab()
  tab.store(:local, "last-belt", `"garter-3"`)
  tab.store(:local, "shows-signs", "true")
  tab.store(:local, "chest", `{"slugs":["sash-12","bookmark-2"]}`)
  tab.store(:local, "marks-garter-3", marks)
  tab.visit("/")
  expect belt_title(tab) == "Garter no. 3"
    and tab.attribute("Shapes for colors", "aria-pressed") == "true"
  expect reading(tab, hole(3, "B")) == "gold" and reading(tab, turn(2, pack: "moon")) == "back"
  expect reading(tab, top(5)) == "C, pinned"
  tab.click("Chest")
  expect tab.texts(css("dialog li"))
    == ["Garter no. 3 Holes 1 of 32 Turns 1 of 24", "Bookmark no. 2", "Sash no. 12"]
}

test "an address opens a numbered belt before a link, and a link before the workshop" {
  set_time_limit(120s)
  tab = open_tab("/?belt=garter-5")
  expect belt_title(tab) == "Garter no. 5"
  tab.visit("/?belt=sash-1000")
  expect belt_title(tab) == "Garter no. 5" and tab.address() == "/?belt=garter-5"
  tab.visit("/?belt=sash-3&puzzle=junk")
  expect belt_title(tab) == "Sash no. 3"
  for damaged in ["/?workshop&puzzle=junk", "/?puz"] {
    tab.visit(damaged)
    expect tab.is_visible("This link is damaged.")
  }

  tab.visit("/?workshop&belt=girdle-2")
  expect belt_title(tab) == "Girdle no. 2"
  tab.visit("/?workshop")
  expect tab.is_visible("Your workshop")
  tab.visit("/")
  expect belt_title(tab) == "Girdle no. 2"
}
