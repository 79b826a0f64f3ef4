import ../../testing/samples { notes_of, small_draft, sun_move }

test "marks that are off the board are dropped" {
  kept: List<Fact> = [:turn(sun_move(5), :back), :thread(Thread { card: 2, hole: :d }, :red)]
  stray: List<Fact> = [
    :turn(sun_move(6), :back),
    :top(Move { pack: 2, row: 0 }, :a),
    :thread(Thread { card: 3, hole: :a }, :red),
  ]
  expect keep_on_board(small_draft().loom, notes_of(kept + stray)) == notes_of(kept)
}
