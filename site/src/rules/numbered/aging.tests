import codec
import sha256 { Sha256 }
import ../../testing/samples { remains }
import ../notes { Notes }
import ../play/hint { next_hint }
import ../play/marking { take_hint }
import ./catalog { Kind, last_number }

fn lost_rows(puzzle: Puzzle) -> Int {
  remains(puzzle.belt).count(row => row.replace(".", "").is_blank())
}

test "every kind of belt has lost whole rows, and has faded and frayed stitches" {
  set_time_limit(120s)
  id = BeltId { kind: each(Kind.all), number: each(1, 2, 3, 999) }
  puzzle = unearth(id)
  belt = puzzle.belt
  expect puzzle.answer == design(id)
  expect lost_rows(puzzle) >= id.kind.tears
  expect belt.slants.any((cell, _) => not belt.dyes.has(cell))
  expect id.kind == :bookmark or belt.dyes.any((cell, _) => not belt.slants.has(cell))
}

// How often a dye has to rule out a hole, which is the step that takes some thought.
fn count_insights(puzzle: Puzzle) -> Int {
  var marks = Notes {}, count = 0
  while next_hint(puzzle, marks) is some(hint) {
    if hint is :step(:dye(_), :top(_, _)) { count += 1 }
    marks = take_hint(marks, hint)
  }

  count
}

test "each kind of belt takes more thought than the one before" {
  set_time_limit(120s)
  totals = Kind.all.map(kind => {
    [1, 2, 3, 4].sum(number => count_insights(unearth(BeltId { kind, number })))
  })

  expect 0 < totals[0] < totals[1] < totals[2] < totals[3]
}

// Saved work and shared links name a belt only by its number, so the generator mustn't drift.
test "a belt's number always gives the same belt" {
  last_rows = Kind.all.filter_map(kind => remains(unearth(BeltId { kind, number: 7 }).belt).last())
  expect last_rows == [
    ".. .. .. w> w> r>",
    "v. .. .> .. .. .< .. v.",
    "v> g> .. r> v> v< r< .. .. ..",
    "w. w. .. b. .. .. g> .. b. .. g. ..",
  ]
}

// A belt's cards, its answer and what survives of it.
fn describe(puzzle: Puzzle) -> Text {
  cards = puzzle.belt.loom.cards.map(card => "{card.pack}{card.twist.letter}")
  threading = puzzle.answer.threading.flat_map(dyes => dyes[..].map(dye => "{dye.name}"))
  plan = puzzle.answer.plan.flat_map(turns => turns.map(turn => "{turn.name}"))
  (cards + threading + plan + remains(puzzle.belt)).join(" ")
}

fn fingerprint(kind: Kind) -> Text {
  var hash = Sha256()
  for number in 1..=last_number { hash.add("{describe(unearth(BeltId { kind, number }))}\n") }
  codec.hex(hash.digest()[..8])
}

// If this fails, a belt has changed under someone's saved marks or shared link. Put the generator
// back, or give the new belts new slugs, before you touch these fingerprints.
test "all 999 belts of each kind are the ones that players already have" {
  set_time_limit(600s)
  (kind, expected) = each(
    (Kind.bookmark, "7d68d9755817dd4a"),
    (Kind.garter, "7382c76dca73b387"),
    (Kind.girdle, "babbbf68abd526e3"),
    (Kind.sash, "f56f87d638705688"),
  )
  expect fingerprint(kind) == expected
}
