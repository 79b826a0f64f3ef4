import ../../testing/samples { small_draft }
import ../notes { Move }
import ../weaving { Cell }

test "a click steps through the choices, and a stitch has none" {
  draft = small_draft()
  expect click(draft, :twist(0), :red) == Change.twist(0, :z)
  expect click(draft, :twist(2), :red) == Change.twist(2, :s)
  expect click(draft, :pack(1), :red) == Change.pack(1, :star)
  expect click(draft, :turn(Move { pack: 1, row: 0 }), :red) == Change.turn(0, :moon, :forward)
  expect click(draft, :stitch(Cell { row: 0, card: 0 }), :red) is none
}
