import random
import test_tabs { BrowserTab, css, open_blank_tab, open_tab }
import ../../rules/numbered/catalog { BeltId, Kind, first_belt }
import ../../rules/numbered/pattern { design }
import ../../testing/playing {
  belt_title, hole, reading, start_over, tallies, top, turn, unfinished_shown,
}
import ../../testing/samples { scribble }
import ../../testing/saving { save_marks, save_marks_text, save_restored }

with test_tabs

fn headings(tab: BrowserTab) -> List<Text> { tab.texts(css("dialog h3")) }

fn restored(tab: BrowserTab) -> List<Text> { tab.texts(css(".restored li")) }

fn says_empty(tab: BrowserTab) -> Bool { tab.count(css("dialog .empty")) == 1 }

fn entry(title: Str) -> Text { css(".unfinished .title", text: title) }

test "the belts that were left half done are listed, and lead back to their marks" {
  set_time_limit(120s)
  tab = open_tab("/?belt=sash-40")
  tab.click(turn(3))
  tab.visit("/?belt=garter-12")
  tab.click(hole(1, "A"))
  tab.visit("/?belt=garter-7")
  tab.click(top(1))
  tab.visit("/?belt=girdle-3")
  tab.reload()
  tab.click("Chest")
  expect headings(tab) == ["Unfinished"] and not says_empty(tab)
  expect unfinished_shown(tab) == [
    "Garter no. 7, 0 of 32, 0 of 24",
    "Garter no. 12, 1 of 32, 0 of 24",
    "Sash no. 40, 0 of 48, 1 of 48",
  ]
  expect tab.count(css(".unfinished svg")) == 0

  tab.click(entry("Sash no. 40"))
  expect tab.address() == "/?belt=sash-40" and reading(tab, turn(3)) == "forward"
  tab.press_in(turn(3), "backspace")
  tab.click("Chest")
  expect tab.texts(css(".unfinished .title")) == ["Garter no. 7", "Garter no. 12"]
  tab.click("Close")
  tab.click("Garter")
  expect tab.address() == "/?belt=garter-1"
}

test "a belt that's restored, started over and marked again is in both lists" {
  set_time_limit(120s)
  tab = open_tab("/")
  save_restored(tab, first_belt)
  tab.click("Chest")
  expect restored(tab) == ["Bookmark no. 1"] and headings(tab) == []
  tab.click("Close")
  start_over(tab)
  tab.click("Chest")
  expect restored(tab) == ["Bookmark no. 1"] and headings(tab) == [] and not says_empty(tab)
  tab.click("Close")
  tab.click(turn(1))
  tab.click("See its band")
  tab.click("Chest")
  expect restored(tab) == ["Bookmark no. 1"] and headings(tab) == ["Unfinished", "Restored"]
  expect unfinished_shown(tab) == ["Bookmark no. 1, 0 of 24, 1 of 8"]
  expect tab.bounding_box(css(".unfinished")).y < tab.bounding_box(css(".restored")).y

  // The entry leads to the board, even from that belt's own band.
  tab.click(entry("Bookmark no. 1"))
  expect tab.count(css("dialog")) == 0 and reading(tab, turn(1)) == "forward"
}

test "an entry has the tallies of its belt's board, whatever is saved" {
  set_time_limit(120s)
  var rng = random.new(1)
  tab = open_blank_tab()
  ids = Kind.all.map(kind => BeltId { kind, number: 5 })

  // The marks are a sash's, so some are off a smaller belt's board.
  for id in ids {
    save_marks(tab, id, scribble(design(ids[3]).loom, 60, edit rng))
  }

  boards = ids.map(id => {
    tab.visit("/?belt={id.slug()}")
    "{belt_title(tab)}, {tallies(tab).join(", ")}"
  })

  tab.click("Chest")
  expect unfinished_shown(tab) == boards
}

// The text is written out, since it's what's in players' browsers already.
const old_pin = `{"threads":[],"turns":[],"tops":[[{"pack":0,"row":4},"c"]]}`

test "a save that no board would show isn't listed, and the open chest follows another tab" {
  set_time_limit(120s)
  tab = open_tab("/")
  save_marks_text(tab, "garter-1", "nonsense")
  save_marks_text(tab, "garter-2", `{"turns":[[{"pack":7,"row":99},"back"]]}`)
  for slug in ["garter-3.unread", "garter-03", "garter-1000", "scarf-1"] {
    save_marks_text(tab, slug, old_pin)
  }

  tab.click("Chest")
  expect says_empty(tab) and headings(tab) == []
  save_marks_text(tab, "garter-3", old_pin)
  expect unfinished_shown(tab) == ["Garter no. 3, 0 of 32, 0 of 24"] and not says_empty(tab)
  save_restored(tab, BeltId { kind: :garter, number: 3 })
  expect headings(tab) == []
}
