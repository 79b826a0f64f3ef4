// Steps and questions for the workshop's page tests. Rows and cards count from 1.
import test_tabs { BrowserTab, css, open_tab }
import ../rules/notes { Thread }
import ../rules/numbered/catalog { BeltId }
import ../rules/weaving { Dye, Emblem }
import ../rules/workshop/sketch { Sketch }
import ./playing { hole, labeled, reading, turn }
import ./samples { initial }

pub fn open_workshop() -> BrowserTab {
  tab = open_tab("/")
  tab.click("Workshop")
  tab
}

// A belt's band has to be showing.
pub fn open_in_workshop(tab: BrowserTab) {
  tab.click("Open in the workshop")
  tab.click("Replace it")
}

// The belt has to be restored.
pub fn copy_to_workshop(tab: BrowserTab, id: BeltId) {
  tab.visit("/?belt={id.slug()}")
  tab.click("Weave the band")
  open_in_workshop(tab)
}

// It has the most cards, packs, dyes and rows, and the widest title.
pub fn largest_sketch() -> Sketch {
  var sketch = Sketch.starting().changed(:card_count(12)).changed(:row_count(16))
  for card in 0..12 {
    sketch = sketch.changed(:pack(card, Emblem.all[card % 3]))
    sketch = sketch.changed(:dye(Thread { card, hole: :b }, Dye.all[card % 5]))
  }

  for row in 6..11 { sketch = sketch.changed(:turn(row, :moon, :back)) }
  sketch.changed(:title("W".repeat(40)))
}

pub fn side(card: Int) -> Text { labeled("Card {card}, side") }
pub fn pack_of(card: Int) -> Text { labeled("Card {card}, pack") }

pub fn put_in_pack(tab: BrowserTab, card: Int, pack: Str) {
  while reading(tab, pack_of(card)) != pack { tab.click(pack_of(card)) }
}

pub fn set_turns(tab: BrowserTab, turns: Str, pack: Str = "sun") {
  for at, letter in turns.bytes {
    box = turn(at + 1, pack: pack)
    if (reading(tab, box) == "forward") != (letter == 'F') { tab.click(box) }
  }
}

pub fn turns_shown(tab: BrowserTab, pack: Str = "sun") -> Text {
  List
    .filled_by(tab.count(css(".plan .pack-{pack} .turn")), row => {
      reading(tab, turn(row + 1, pack: pack))[..1].upper_ascii()
    })
    .join("")
}

pub fn card_dyes(tab: BrowserTab, card: Int) -> Text {
  ["A", "B", "C", "D"].map(at => reading(tab, hole(card, at))).join(" ")
}

pub fn card_count(tab: BrowserTab) -> Int { tab.count(css(".tablet")) }

// The packs that have a column in the plan.
pub fn columns(tab: BrowserTab) -> List<Text> {
  found = ["sun", "moon", "star"].filter(pack => tab.count(css(".plan .pack-{pack}")) == 1)
  expect found.all(pack => tab.count(css(".pack-head .pack-{pack}")) == 1)
  expect tab.count(css(".pack-head")) == found.size
  found.map(pack => copy pack)
}

// The stitches that are drawn, as samples.tests writes them.
pub fn cloth_shown(tab: BrowserTab) -> List<Text> {
  List
    .filled_by(tab.count(css(".stitch")), at => {
      shape = css(".stitch:nth-child({at + 1}) use")
      classes = if tab.count(shape) == 0 { "" } else { tab.attribute(shape, "class") else "" }
      dye = Dye.all.first_where(it => classes.contains("dye-{it.name}")).map(initial) else "."
      lean = if classes.contains("left") {
        "<"
      } else if classes.contains("right") {
        ">"
      } else {
        "."
      }

      "{dye}{lean}"
    })
    .chunks(card_count(tab))
    .map(row => row.join(" "))
}

// Sets the draft, and gives its link from the site's root on. The puzzle is left showing.
pub fn set_as(tab: BrowserTab, wear: Str) -> Text {
  if tab.is_visible("Set as a puzzle") { tab.click("Set as a puzzle") }
  tab.click(wear)
  link_shown(tab)
}

pub fn link_shown(tab: BrowserTab) -> Text {
  "/?{tab.value("Link").cut('?').1 else panic("a link has a query")}"
}

// The chosen wear, and the line under the three.
pub fn wear_shown(tab: BrowserTab) -> Text {
  tab.texts(css(".segmented [aria-pressed=\"true\"], .segmented + p")).join(": ")
}

pub fn set_starting_draft(wear: Str) -> BrowserTab {
  tab = open_tab("/?workshop")
  _ = set_as(tab, wear)
  tab
}
