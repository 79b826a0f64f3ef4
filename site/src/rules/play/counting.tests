import ../../testing/samples { notes_of, small_draft, sun_move }
import ../notes { Fact }

fn letters(marks: [Fact]) -> Text {
  notes = count_off(small_draft().loom, notes_of(marks))
  List.filled_by(6, row => notes.tops.get(sun_move(row)).map(hole => hole.letter) else ".").join("")
}

test "letters are counted from the start as far as the first gap" {
  expect letters([]) == "......"
  expect letters([:turn(sun_move(0), :back), :turn(sun_move(1), :back), :turn(sun_move(3), :back)])
    == "CB...."
}

test "letters are counted both ways from a pin" {
  expect letters([
    :turn(sun_move(2), :forward),
    :turn(sun_move(3), :forward),
    :top(sun_move(3), :b),
    :turn(sun_move(4), :back),
  ]) == ".DABA."
}
