// README.md's example, step by step.
import test_tabs { css, open_tab }
import ../testing/designing { cloth_shown }
import ../testing/playing {
  advice, belt_title, hole, reading, stitch, take_all_hints, tallies, top, turn, wait_for_band,
}

with test_tabs

test "the first belt goes from its first row to its printed band, as README.md shows" {
  set_time_limit(120s)
  tab = open_tab("/?belt=bookmark-1")
  expect belt_title(tab) == "Bookmark no. 1" and tab.texts(css(".twist"))[0] == "S"
  expect cloth_shown(tab)[..2] == ["w< r< w< w> r> w>", ".. .. .. .. .. .."]
  tab.click(turn(1))
  expect reading(tab, turn(1)) == "forward" and reading(tab, top(1)) == "A"

  for card in 1..=6 {
    tab.click(stitch(1, card))
    tab.click(hole(card, "A"))
  }

  expect tallies(tab) == ["6 of 24", "1 of 8"]

  expect reading(tab, stitch(3, 5)).starts_with("gold") and reading(tab, hole(5, "A")) == "red"
  for _ in 0..2 { tab.click(top(3)) }
  expect reading(tab, top(3)) == "C, pinned"

  take_all_hints(tab)
  expect advice(tab)[0] == "Restored"
  wait_for_band()
  expect tab.has_text(css(".count"), "of 192") and tab.is_visible("Print the band")
}
