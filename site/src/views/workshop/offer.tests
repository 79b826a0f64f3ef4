import test_tabs { BrowserTab, css, open_tab, role }
import ../../testing/designing {
  cloth_shown, columns, open_workshop, put_in_pack, set_as, set_turns,
}
import ../../testing/playing { hole, shapes_in, tool, turn }

with test_tabs

fn has_link(tab: BrowserTab) -> Bool { tab.is_visible("Copy link") and tab.is_visible("Play it") }

test "a draft with a hidden hole gets no link, and is told the first" {
  set_time_limit(120s)
  tab = open_workshop()
  for _ in 0..2 { tab.click("Remove a row") }
  set_turns(tab, "FFFBFB")
  expect tab.count(role(:alert)) == 0
  tab.click("Set as a puzzle")
  expect not has_link(tab)
  expect tab.texts(role(:alert)) == ["The sun pack never shows hole D, so nobody could recover it."]
  tab.click("Weave the band")
  expect tab.is_visible("Print the band")
  tab.click("Back to the draft")
  tab.click(turn(4))
  tab.click("Set as a puzzle")
  expect has_link(tab)
  tab.click("Back to the draft")
  put_in_pack(tab, 1, "moon")
  set_turns(tab, "FBFBFB", pack: "moon")
  tab.click("Set as a puzzle")
  expect not has_link(tab)
  expect tab.texts(role(:alert))
    == ["The moon pack never shows hole B, so nobody could recover it."]

  // A pack keeps its name when the one before it has no cards.
  put_in_pack(tab, 1, "star")
  expect tab.count(role(:alert)) == 0
  set_turns(tab, "BFBFBF", pack: "star")
  expect tab.texts(role(:alert))
    == ["The star pack never shows hole A, so nobody could recover it."]
}

// Where the colors and slants that survive are in the drawn belt's text.
fn survivors(tab: BrowserTab) -> List<Int> {
  text = cloth_shown(tab).join(" ")
  List.filled_by(text.size, at => at).filter(at => text[at] is not '.' | ' ')
}

test "each wear keeps its share of an all-white belt, and gives the same link after a reload" {
  set_time_limit(120s)
  tab = open_workshop()
  tab.click("Pick up white")
  for card, letter in ["A", "B", "C", "D", "D", "C", "B", "A"] { tab.click(hole(card + 1, letter)) }
  expect survivors(tab).size == 128
  tab.click("Set as a puzzle")
  expect tab.texts(css("[aria-label=\"Wear\"] [aria-pressed=\"true\"]")) == ["Heavy"]
  wears = ["Bare", "Heavy", "Light"]
  shown = wears.map(wear => (set_as(tab, wear), survivors(tab)))
  (bare, heavy, light) = (shown[0].1, shown[1].1, shown[2].1)
  expect (bare.count(at => at % 3 == 0), bare.size, heavy.size, light.size) == (32, 40, 70, 99)
  expect bare.all(at => heavy.has(at)) and heavy.all(at => light.has(at))
  tab.reload()
  expect wears.map(wear => set_as(tab, wear)) == shown.map(((link, _)) => link)
}

test "Copy link copies the whole address, and Play it opens it" {
  set_time_limit(120s)
  tab = open_workshop()
  put_in_pack(tab, 8, "star")
  link = set_as(tab, "Light")
  expect columns(tab) == ["sun", "star"]
  tab.click(tool("Shapes for colors"))
  expect shapes_in(tab, ".belt") == "dot and bar"
  tab.click("Copy link")
  expect tab.copied() == tab.value("Link") and tab.is_visible("Copied.")
  expect tab.value("Link").starts_with("http") and tab.value("Link").ends_with(link)
  heavy = set_as(tab, "Heavy")
  expect not tab.is_visible("Copied.")
  shown = cloth_shown(tab)
  tab.click("Play it")
  expect tab.address() == heavy and cloth_shown(tab) == shown and columns(tab) == ["sun", "star"]
}

test "the link is the one that native code gives, and the turns of an empty pack don't change it" {
  tab = open_workshop()
  tab.type("Title", "Frühling")
  put_in_pack(tab, 8, "moon")
  tab.click(turn(2, pack: "moon"))
  put_in_pack(tab, 8, "star")
  tab.click(turn(8, pack: "star"))
  expect set_as(tab, "Heavy").ends_with(".ba359dd8")
}

test "the puzzle is withdrawn if another tab hides a hole" {
  set_time_limit(120s)
  tab = open_workshop()
  before = set_as(tab, "Heavy")
  other = open_tab("/?workshop")
  other.click(turn(8))
  expect has_link(tab) and set_as(tab, "Heavy") != before
  set_turns(other, "FBFBFBFB")
  expect not has_link(tab) and tab.is_visible("Set as a puzzle")
}
