import test_tabs { BrowserTab, css, open_tab }
import ../../testing/playing { drawn, hole, mark_hole, mark_turns, stitch, top, turn }

with test_tabs

fn words(tab: BrowserTab) -> List<Text> { tab.texts(css(".inspector h3, .inspector p")) }

test "the card in hand turns with the cursor" {
  tab = open_tab("/?belt=garter-1")
  mark_turns(tab, "BBB", pack: "moon")
  mark_hole(tab, 5, "B", "gold")
  expect words(tab) == ["Card 5", "In the moon pack, threaded Z.", "Before row 1, it has D on top."]
  tab.click(stitch(2, 5))
  expect words(tab)[2] == "In row 2, it has B on top."
  expect tab.texts(css(".inspector .uppermost")) == ["B"]
  expect drawn(tab, ".inspector .uppermost") == "dye-gold" and tab.count(css(".unsure")) == 0
  tab.click(stitch(4, 5))
  expect words(tab)[2] == "In row 4, it has either B or D on top."
    and tab.count(css(".unsure")) == 1
}

test "the cursor lights up what bears on it" {
  tab = open_tab("/?belt=garter-1")
  mark_turns(tab, "BBF", pack: "moon")
  tab.click(stitch(3, 4))
  linked = [hole(4, "C"), turn(3, pack: "moon"), top(3, pack: "moon")]
    + [3, 4, 5, 6].map(card => stitch(3, card))
  expect tab.count(css(".linked")) == 7 and linked.all(spot => tab.count("{spot}.linked") == 1)
  tab.click(hole(4, "C"))
  expect tab.count(css(".linked")) == 2
  expect [1, 3].all(row => tab.count("{stitch(row, 4)}.linked") == 1)
}

test "in the turning plan, the card in hand is one of that pack's" {
  tab = open_tab("/?belt=sash-1")
  for (pack, card) in [("star", 5), ("moon", 3), ("sun", 1)] {
    tab.click(turn(1, pack: pack))
    expect words(tab)[..2] == ["Card {card}", "In the {pack} pack, threaded S."]
  }
}
