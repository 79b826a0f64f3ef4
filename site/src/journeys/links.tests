import test_tabs { BrowserTab, css, open_tab }
import ../rules/challenge { code_for }
import ../rules/notes { Thread }
import ../rules/puzzle { Puzzle }
import ../rules/workshop/sketch { Sketch, Title }
import ../testing/designing { card_dyes, cloth_shown, columns, open_in_workshop }
import ../testing/playing {
  advice, belt_title, hole, reading, start_over, take_all_hints, turn, wait_for_band,
}
import ../testing/samples { remains, worn_puzzle }

with test_tabs

// It has all five dyes, and a moon and a star but no sun.
fn sample_puzzle() -> Puzzle {
  var sketch = Sketch.starting().changed(:card_count(4)).changed(:row_count(5))
  for card in 0..4 {
    sketch = sketch.changed(:pack(card, if card < 2 { :star } else { :moon }))
  }

  sketch = sketch
    .changed(:dye(Thread { card: 0, hole: :b }, :gold))
    .changed(:dye(Thread { card: 0, hole: :c }, :blue))
    .changed(:dye(Thread { card: 0, hole: :d }, :green))
    .changed(:turn(4, :star, :back))
  worn_puzzle(sketch.draft(), :heavy)
}

fn address(title: Title) -> Text { "/?puzzle={code_for(title, sample_puzzle().belt)}" }

test "a link's belt is played, hinted, restored and kept like any other" {
  set_time_limit(120s)
  tab = open_tab(address("Ash"))
  expect belt_title(tab) == "Ash" and cloth_shown(tab) == remains(sample_puzzle().belt)
  expect columns(tab) == ["moon", "star"] and tab.count(css("nav [aria-current]")) == 0
  tab.click("Hint")
  expect advice(tab)[1].contains("the moon pack") or advice(tab)[1].contains("the star pack")
  tab.click("Hint")
  take_all_hints(tab)
  wait_for_band()
  expect tab.texts(css(".finale h2")) == ["Ash, restored"]
  tab.click("Back to the belt")
  start_over(tab)
  tab.click("Sash")
  tab.click("Chest")
  expect tab.texts(css("dialog li")) == ["Ash"] and tab.count(css("dialog .cloth")) == 1
  tab.click("Ash")
  tab.click("See its band")
  open_in_workshop(tab)
  expect tab.value("Title") == "Ash" and columns(tab) == ["moon", "star"]
  expect card_dyes(tab, 1) == "red gold blue green"
}

test "the page opens again at a link's belt, with its marks" {
  tab = open_tab(address(" "))
  tab.press("5")
  again = open_tab("/")
  expect belt_title(again) == "Untitled" and again.address() == address(" ")
  expect reading(again, hole(1, "A")) == "white"
}

test "unfinished links go by title as a reader would have them, after the sashes" {
  set_time_limit(120s)
  tab = open_tab("/?belt=sash-999")
  tab.click(turn(1))
  for title in ["Zed", "birch", "Ärmel", "", "1st", "Ash"] {
    tab.visit(address(title))
    tab.click(turn(1, pack: "moon"))
  }

  tab.click("Chest")
  expect tab.texts(css(".unfinished .title"))
    == ["Sash no. 999", "1st", "Ärmel", "Ash", "birch", "Untitled", "Zed"]
}

fn all_saved(tab: BrowserTab) -> List<(Text, Text?)> {
  tab.stored_keys(:local).map(key => (copy key, tab.stored(:local, key)))
}

test "a damaged link says so, saves nothing, and leads to the numbered belts" {
  set_time_limit(120s)
  whole = address("Ash")
  tab = open_tab("/?belt=garter-2")
  tab.click(turn(1))
  saved = all_saved(tab)
  cut = [3, 4, 5, 8, 9, 10, whole.size - 1].map(size => copy whole[..size])
  changed = [2, 4, 5, 8, 9, 30, whole.size - 1].flat_map(at => {
    ["X", "%", "&", "#", "+"].map(other => "{whole[..at]}{other}{whole[at + 1..]}")
  })

  for damaged in cut + changed {
    tab.visit(damaged)
    expect (damaged, tab.is_visible("This link is damaged.")) == (damaged, true)
    expect all_saved(tab) == saved
  }

  tab.click("Go to the numbered belts")
  expect belt_title(tab) == "Bookmark no. 1"
}

test "what another site adds to an address does no harm" {
  tab = open_tab("{address("Ash")}&utm_source=mail")
  expect belt_title(tab) == "Ash"
  tab.visit("/?utm_source=puzzles")
  expect belt_title(tab) == "Ash"
}
