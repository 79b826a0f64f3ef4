import ../../testing/samples { facts_of, notes_of, small_draft, sun_move }
import ../numbered/aging { unearth }
import ../numbered/catalog { BeltId, Kind }

test "each kind of clash is found where it is" {
  belt = Belt.woven_from(small_draft())
  clashes = find_clashes(belt, count_off(belt.loom, notes_of([
    :turn(sun_move(0), :forward),
    :thread(Thread { card: 2, hole: :a }, :gold),
    :turn(sun_move(1), :forward),
    :top(sun_move(1), :d),
    :turn(Move { pack: 1, row: 5 }, :back),
  ])))
  expect clashes
    == [:dye(Cell { row: 0, card: 2 }), :move(sun_move(1)), :slant(Cell { row: 5, card: 1 })]
}

test "a full board with any one mistake shows a clash" {
  puzzle = unearth(BeltId { kind: each(Kind.all), number: 1 })
  facts = facts_of(puzzle.answer)
  for fact in facts {
    var marks = notes_of(facts)
    expect marks.spell_out(puzzle.answer)
    marks.add(match fact {
      :thread(thread, dye) => :thread(thread, if dye == :red { :blue } else { :red })
      :turn(move, turn) => :turn(move, turn.opposite())
      :top(_, _) => continue
    })

    expect not marks.spell_out(puzzle.answer)
    expect not find_clashes(puzzle.belt, count_off(puzzle.belt.loom, marks)).is_empty()
  }
}
