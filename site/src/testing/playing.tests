// Steps and questions for the page tests. Rows and cards count from 1, as they do on the page.
import test_tabs { BrowserTab, css, open_blank_tab, open_tab, role, wait }
import ../rules/numbered/catalog { BeltId }
import ./saving { save_restored }

pub fn open_touch_tab(address: Str, width: Int, height: Int) -> BrowserTab {
  tab = open_blank_tab()
  tab.resize(width, height)
  tab.add_touch_screen()
  tab.visit(address)
  tab
}

// Only the real browser knows where a key goes as the focus moves, or a dialog opens and closes.
// Asking for a size moves a test there.
pub fn in_chromium(take tab: BrowserTab) -> BrowserTab {
  _ = tab.bounding_box(css(".board"))
  tab
}

pub fn labeled(start: Str) -> Text { css("button[aria-label^=\"{start}:\"]") }

pub fn hole(card: Int, letter: Str) -> Text { labeled("Card {card}, hole {letter}") }
pub fn turn(row: Int, pack: Str = "sun") -> Text { labeled("Row {row}, {pack} turn") }
pub fn top(row: Int, pack: Str = "sun") -> Text { labeled("Row {row}, {pack} top") }
pub fn stitch(row: Int, card: Int) -> Text { labeled("Row {row}, card {card}") }

// What a spot's label says is in it.
pub fn reading(tab: BrowserTab, spot: Str) -> Text {
  label = tab.attribute(spot, "aria-label") else panic("every spot has a label")
  (label.cut(':').1 else "").trim()
}

// A pack's column of top holes.
pub fn letters(tab: BrowserTab, pack: Str = "sun") -> Text {
  tab.texts(css(".plan .pack-{pack} .top")).join("")
}

// Fills in blank turns from the first row on. A dot skips a row.
pub fn mark_turns(tab: BrowserTab, turns: Str, pack: Str = "sun") {
  for at, letter in turns.bytes {
    if letter != '.' { tab.click(turn(at + 1, pack: pack)) }
    if letter == 'B' { tab.click(turn(at + 1, pack: pack)) }
  }
}

pub fn mark_hole(tab: BrowserTab, card: Int, letter: Str, dye: Str) {
  tab.click("Pick up {dye}")
  tab.click(hole(card, letter))
}

pub fn press_all(tab: BrowserTab, keys: Str) {
  for key in keys.words() { tab.press(key) }
}

// A tool's tooltip has the same words as the tool.
pub fn tool(name: Str) -> Text { role(:button, name) }

pub fn start_over(tab: BrowserTab) {
  tab.click(tool("Start over"))
  tab.click("Rub them out")
}

pub fn take_all_hints(tab: BrowserTab) {
  while tab.is_enabled("Hint") {
    tab.click("Hint")
    tab.click("Mark it")
  }
}

pub fn belt_title(tab: BrowserTab) -> Text { tab.texts(css(".belt-title h2")).join("") }

// The open belt's holes, and then its turns.
pub fn tallies(tab: BrowserTab) -> List<Text> { tab.texts(css("aside .tally b")) }

// Each of the open chest's unfinished belts: its title, and then its tallies of holes and turns.
pub fn unfinished_shown(tab: BrowserTab) -> List<Text> {
  tab.texts(css(".unfinished .title, .unfinished .tally b")).chunks(3).map(it => it.join(", "))
}

pub fn advice(tab: BrowserTab) -> List<Text> { tab.texts(css(".advice h3, .advice p")) }

// The classes of the shapes that match, which give their dyes and slants.
pub fn drawn(tab: BrowserTab, selector: Str) -> Text {
  classes = tab.attribute(css(selector), "class") else ""
  classes.words().list().filter(it => it.starts_with("dye-") or it.starts_with("lean-")).join(" ")
}

// The shapes that are drawn in what matches, named from their outlines.
pub fn shapes_in(tab: BrowserTab, selector: Str) -> Text {
  outlines = [("dot", "M0-4.4A"), ("triangle", "M0-5 5 4H"), ("bar", "M-5-1.4H")]
  outlines
    .filter(((_, start)) => tab.count(css("{selector} path[d^=\"{start}\"]")) > 0)
    .map(((name, _)) => name)
    .join(" and ")
}

// The first bookmark, as worked out by hand from its stitches.
pub const first_turns = "FFFBFFFF"

const first_threading = [
  ["white", "gold", "white", "red"],
  ["red", "white", "gold", "white"],
  ["white", "red", "white", "gold"],
  ["white", "red", "white", "gold"],
  ["red", "white", "gold", "white"],
  ["white", "gold", "white", "red"],
]

pub fn thread_first_belt(tab: BrowserTab) {
  for card, dyes in first_threading {
    for at, letter in ["A", "B", "C", "D"] { mark_hole(tab, card + 1, letter, dyes[at]) }
  }
}

pub fn restore_first_belt(tab: BrowserTab) {
  thread_first_belt(tab)
  mark_turns(tab, first_turns)
}

// Presses a key once for each spot, which has to have the focus then.
pub fn expect_walk(tab: BrowserTab, key: Str, spots: [Text]) {
  for spot in spots {
    tab.press(key)
    expect (key, spot, tab.is_focused(spot)) == (key, spot, true)
  }
}

// A belt that's just been restored is left for a second and a half, before its band takes over.
pub fn wait_for_band() { wait(1.6s) }

// The belt has to be open.
pub fn reach_band(tab: BrowserTab, id: BeltId) {
  save_restored(tab, id)
  wait_for_band()
}

pub fn open_band(id: BeltId) -> BrowserTab {
  tab = open_tab("/?belt={id.slug()}")
  reach_band(tab, id)
  tab
}
