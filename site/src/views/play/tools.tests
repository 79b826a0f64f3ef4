import test_tabs { BrowserTab, css, open_tab, wait }
import ../../rules/numbered/catalog { first_belt }
import ../../testing/playing {
  hole, in_chromium, letters, mark_turns, reading, start_over, tallies, thread_first_belt, tool,
  turn,
}
import ../../testing/saving { save_restored, saved_marks_text }

with test_tabs

const question = "Rub out all your marks on this belt?"

fn threading(tab: BrowserTab) -> List<Text> {
  [1, 2, 3, 4, 5, 6].flat_map(card => ["A", "B", "C", "D"].map(at => reading(tab, hole(card, at))))
}

test "Start over asks first, and can still be undone" {
  set_time_limit(120s)
  tab = open_tab("/")
  thread_first_belt(tab)
  before = threading(tab)
  tab.click(tool("Start over"))
  expect tab.is_visible(question) and tab.is_focused("Keep them")
  expect tab.texts(css("dialog button")) == ["Keep them", "Rub them out"]
  for key in ["1", "backspace", "escape"] { tab.press(key) }
  expect not tab.is_visible(question) and tallies(tab)[0] == "24 of 24" and threading(tab) == before
  start_over(tab)
  expect tallies(tab)[0] == "0 of 24"
  tab.press("ctrl+z")
  expect tallies(tab)[0] == "24 of 24" and threading(tab) == before
}

test "while the question is open, no key changes a mark, wherever the focus is" {
  set_time_limit(120s)
  tab = in_chromium(open_tab("/"))
  mark_turns(tab, "FFB")
  tab.click(each(hole(1, "A"), turn(2)))
  tab.click(tool("Undo"))
  saved = saved_marks_text(tab, first_belt)
  tab.click(tool("Start over"))
  for stray in ["none", "tab", "tab", "shift+tab", "words", "outside"] {
    match stray {
      "none" => {}
      "words" => tab.click(css("dialog h2"))
      "outside" => {
        tab.point_at(css("dialog"), -40.0, -40.0)
        tab.pointer_down()
        tab.pointer_up()
      }
      else => tab.press(stray)
    }

    for key in "f b 1 2 3 4 backspace ctrl+z ctrl+shift+z".words() {
      tab.press(key)
      expect (stray, key, saved_marks_text(tab, first_belt)) == (stray, key, saved)
    }

    expect tab.is_visible(question)
  }
}

test "after either answer, the keys work at once" {
  set_time_limit(120s)
  (answer, expected) =
    each(("Keep them", "AD······"), ("escape", "AD······"), ("Rub them out", "········"))
  tab = in_chromium(open_tab("/"))
  tab.click(turn(1))
  tab.click(tool("Start over"))
  if answer == "escape" { tab.press(answer) } else { tab.click(answer) }
  tab.press("down")
  tab.press("b")
  expect reading(tab, turn(2)) == "back" and letters(tab) == expected
}

test "an Enter that's held on Keep them doesn't go on to click the board" {
  set_time_limit(120s)
  tab = in_chromium(open_tab("/"))
  tab.click(turn(1))
  tab.click(tool("Start over"))
  tab.key_down("enter")
  for _ in 0..4 {
    tab.key_repeat("enter")
    expect tab.is_focused(turn(1)) and reading(tab, turn(1)) == "forward"
  }
}

test "leaving the belt while the question is open erases nothing on either belt" {
  tab = open_tab("/")
  mark_turns(tab, "F")
  tab.click("Next belt")
  mark_turns(tab, "B")
  tab.click(tool("Start over"))
  tab.back()
  expect tab.count(css("dialog")) == 0 and letters(tab) == "A·······"
  tab.forward()
  expect letters(tab) == "C·······"
}

test "the band waits for the answer, on a belt that's just been restored" {
  tab = open_tab("/")
  save_restored(tab, first_belt)
  tab.click(tool("Start over"))
  wait(5s)
  expect tab.is_visible(question) and tab.count(css(".finale")) == 0
  answer = each("Keep them", "Rub them out")
  tab.click(answer)
  expect tab.is_visible("Print the band") == (answer == "Keep them")
}
