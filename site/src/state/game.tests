import random
import test_tabs { BrowserTab, open_tab }
import ../testing/playing { hole, reading, start_over, tool, top, turn }

with test_tabs

// A few spots that differ in just one respect, so that one could be taken for another.
type Place =
  | hole_1a
  | hole_1b
  | hole_2a
  | sun_turn_1
  | sun_turn_2
  | moon_turn_1
  | sun_top_1
  | moon_top_1
  | sun_top_2

table target(place: Place) -> Text {
  :hole_1a     => hole(1, "A")
  :hole_1b     => hole(1, "B")
  :hole_2a     => hole(2, "A")
  :sun_turn_1  => turn(1)
  :sun_turn_2  => turn(2)
  :moon_turn_1 => turn(1, pack: "moon")
  :sun_top_1   => top(1)
  :moon_top_1  => top(1, pack: "moon")
  :sun_top_2   => top(2)
}

// What one click after another writes there, with gold in hand.
table choices(place: Place) -> List<Text> {
  :hole_1a or :hole_1b or :hole_2a           => ["gold"]
  :sun_turn_1 or :sun_turn_2 or :moon_turn_1 => ["forward", "back"]
  :sun_top_1 or :moon_top_1                  => ["A, pinned", "C, pinned"]
  :sun_top_2                                 => ["B, pinned", "D, pinned"]
}

// A letter that was only counted off isn't a mark.
fn marks_shown(tab: BrowserTab) -> Map<Place, Text> {
  var shown = Map<Place, Text>()
  for place in Place.all {
    mark = reading(tab, target(place))
    if mark != "blank" and mark != "unknown" and mark.size > 1 { shown[place] = mark }
  }

  shown
}

type Action = click(Place) | rub_out | start_over | think_again | undo | redo | reload

// Plays beside a plain table of marks, and compares the two after every action.
fn play(actions: [Action]) {
  tab = open_tab("/?belt=garter-1")
  tab.click("Pick up gold")
  var marks = Map<Place, Text>(), cursor = Place.hole_1a
  var past = List<Map<Place, Text>>(), future = List<Map<Place, Text>>()
  for action in actions {
    before = copy marks
    match action {
      :click(place) => {
        tab.click(target(place))
        cursor = place
        next = (choices(place).find(marks.get(place) else "") else -1) + 1
        _ = marks.swap_remove(place)
        if choices(place).get(next) is some(mark) { marks[place] = mark }
      }
      :rub_out => {
        tab.press("backspace")
        _ = marks.swap_remove(cursor)
      }
      :start_over => if marks.size > 0 {
        start_over(tab)
        marks = Map()
      }
      :think_again => if marks.size > 0 {
        tab.click(tool("Start over"))
        tab.press("backspace")
        tab.click("Keep them")
      }
      :undo => if past.pop() is some(earlier) {
        tab.click(tool("Undo"))
        future.push(replace(edit marks, earlier))
      }
      :redo => if future.pop() is some(later) {
        tab.click(tool("Redo"))
        past.push(replace(edit marks, later))
      }
      :reload => {
        tab.reload()
        tab.click("Pick up gold")
        (cursor, past, future) = (:hole_1a, [], [])
      }
    }

    if action is not :undo | :redo and marks != before {
      past.push(before)
      future.clear()
    }

    expect marks_shown(tab) == marks
    expect tab.is_disabled(tool("Undo")) == past.is_empty()
      and tab.is_disabled(tool("Redo")) == future.is_empty()
  }
}

// A few long sessions cost far less than many generated ones, since each has to open the page.
test "the board's marks are those of a plain table, through a session of random play" {
  set_time_limit(120s)
  var rng = random.new(each(1, 2))
  actions = Place.all.map(place => Action.click(place))
    + [:rub_out, :rub_out, :undo, :undo, :redo, :redo, :start_over, :think_again, :reload]
  play(List.filled_by(60, _ => actions[rng.below(actions.size)]))
}

test "on a busy board, each spot goes round its choices and is rubbed out alone" {
  set_time_limit(120s)
  fill = Place.all.map(place => Action.click(place))
  play(
    fill + Place.all.flat_map(place => {
      [Action.click(place), :click(place), :click(place), :rub_out, :undo, :redo, :click(place)]
    })
  )
}
