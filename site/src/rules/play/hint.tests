import ../../testing/samples { notes_of }
import ../notes { Move, Thread }
import ../numbered/aging { unearth }
import ../numbered/catalog { BeltId, Kind }
import ../weaving { Dye, Hole, Turn }
import ./marking { take_hint }

fn follow_hints(puzzle: Puzzle, take marks: Notes) -> Notes {
  while next_hint(puzzle, marks) is some(hint) {
    after = take_hint(marks, hint)
    expect after != marks
    marks = after
  }

  marks
}

test "hints alone restore every kind of belt" {
  set_time_limit(120s)
  puzzle = unearth(BeltId { kind: each(Kind.all), number: each(1..=4) })
  expect follow_hints(puzzle, Notes {}).spell_out(puzzle.answer)
}

data Scribble { at: Int where 0 <= it < 6, hole: Hole, dye: Dye, turn: Turn }

test "hints lead out of any muddle" (id: BeltId, scribbles: List<Scribble>) {
  set_time_limit(120s)
  puzzle = unearth(BeltId { ..id, kind: :bookmark })
  marks = notes_of(scribbles.flat_map(it => [
    Fact.thread(Thread { card: it.at, hole: it.hole }, it.dye),
    Fact.turn(Move { pack: 0, row: it.at }, it.turn),
    Fact.top(Move { pack: 0, row: it.at + 2 }, it.hole),
  ]))
  expect follow_hints(puzzle, marks).spell_out(puzzle.answer)
}
