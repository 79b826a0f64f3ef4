import ../testing/samples { cloth, small_draft, turns }

test "a band is the plan and its undoing, over and over" {
  band = lengthen(small_draft(), 2)
  expect band.plan[0] == turns("FFFFBBFFBBBB".repeat(2))
  expect cloth(band)[..6] == cloth(small_draft())
  expect cloth(band)[6..8] == ["b< r> r>", "w< w> g>"]
  expect cloth(band)[12..] == cloth(band)[..12]
}
