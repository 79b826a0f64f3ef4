import ../testing/samples { cloth, small_draft, turns }

expect top_after([]) == :d
expect top_after(turns("F")) == :a
expect top_after(turns("B")) == :c
expect top_after(turns("BBBBBBF")) == :c

test "a small draft weaves the cloth that was worked out by hand" {
  expect cloth(small_draft()) == [
    "r< r> b>",
    "g< w> r>",
    "b< w> r>",
    "w< w< g>",
    "b> r< r<",
    "g> b< r<",
  ]
}

test "counting the turns finds the same hole as making them one at a time" (made: List<Turn>) {
  var top = first_top
  for turn in made { top = top.after(turn) }
  expect top_after(made) == top
}
