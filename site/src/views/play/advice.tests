import test_tabs { BrowserTab, css, open_tab }
import ../../testing/playing {
  advice, first_turns, hole, mark_hole, mark_turns, reading, stitch, take_all_hints, tallies,
  thread_first_belt, top, turn,
}

with test_tabs

fn are_lit(tab: BrowserTab, spots: [Text]) -> Bool {
  tab.count(css(".hinted")) == spots.size and spots.all(spot => tab.count("{spot}.hinted") == 1)
}

fn thread_first_row(tab: BrowserTab) {
  for at, dye in ["white", "red", "white", "white", "red", "white"] {
    mark_hole(tab, at + 1, "A", dye)
  }
}

test "a hint explains a slant, and then a dye" {
  tab = open_tab("/")
  tab.click("Hint")
  expect advice(tab)[1]
    == "In row 1, card 1 leans left, like the stroke of its S. So the sun pack turned forward in row 1."
  expect are_lit(tab, [stitch(1, 1), turn(1)]) and reading(tab, turn(1)) == "blank"
  tab.click("Mark it")
  expect reading(tab, turn(1)) == "forward" and are_lit(tab, [])
  tab.click("Hint")
  expect advice(tab)[1]
    == "In row 1, card 1 shows white, with A on top. So hole A of card 1 is white."
  expect are_lit(tab, [stitch(1, 1), top(1), hole(1, "A")])
  tab.click("Hint")
  expect are_lit(tab, []) and not tab.is_visible("Mark it")
}

test "hints cross the lost row" {
  tab = open_tab("/")
  mark_turns(tab, "F.F")
  thread_first_row(tab)
  tab.click("Hint")
  expect advice(tab)[1]
    == "In row 3, card 5 shows gold. Only A or C can be on top there, and its A is red. So the sun pack has C on top in row 3."
  expect are_lit(tab, [stitch(3, 5), hole(5, "A"), top(3)])
  tab.click("Mark it")
  tab.click("Hint")
  expect advice(tab)[1]
    == "The hole on top goes from A to B. So the sun pack turned forward in row 2."
  expect are_lit(tab, [top(1), top(2), turn(2)])
}

test "a hint finds a wrong guess that doesn't clash yet" {
  tab = open_tab("/")
  mark_turns(tab, "FB")
  tab.click("Hint")
  expect advice(tab)
    == ["A slip", "You've marked that the sun pack turned back in row 2, which is wrong."]
  tab.click("Rub it out")
  expect reading(tab, turn(2)) == "blank" and reading(tab, turn(1)) == "forward"
}

test "every hint on the way through a belt of two packs can be shown and taken" {
  set_time_limit(120s)
  tab = open_tab("/?belt=garter-2")
  take_all_hints(tab)
  expect tallies(tab) == ["32 of 32", "24 of 24"] and advice(tab)[0] == "Restored"
}

test "with every turn marked, the advice is about the threading" {
  tab = open_tab("/")
  mark_hole(tab, 1, "A", "white")
  mark_turns(tab, "FFFBFFF")
  expect advice(tab)[0] == "Cross the gaps"
  tab.click(turn(8))
  expect advice(tab)[0] == "Now thread the cards"
}

test "an open hint goes out when another tab restores the belt, even with a wrong pin" {
  set_time_limit(120s)
  (one, other) = (open_tab("/"), open_tab("/"))
  one.click(top(2))
  one.click(top(2))
  one.click("Hint")
  expect are_lit(one, [top(2)])
  thread_first_belt(other)
  mark_turns(other, first_turns)
  expect advice(one)[0] == "Restored" and are_lit(one, [])
}
