import ./catalog { Kind, first_belt }
import ./samples { cloth, remains }

fn lost_rows(puzzle: Puzzle) -> Int {
  remains(puzzle.belt).count(row => row.replace(".", "").is_blank())
}

test "every kind of belt has lost whole rows, and has faded and frayed stitches" {
  set_time_limit(120s)
  id = BeltId { kind: each(Kind.all), number: each(1, 2, 3, 999) }
  puzzle = unearth(id)
  belt = puzzle.belt
  expect puzzle.answer == design(id)
  expect lost_rows(puzzle) >= id.kind.tears
  expect belt.slants.any((cell, _) => not belt.dyes.has(cell))
  expect id.kind == :bookmark or belt.dyes.any((cell, _) => not belt.slants.has(cell))
}
