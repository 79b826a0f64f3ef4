import ../../testing/samples { facts_of, notes_of, small_draft }
import ../notes { Fact }
import ../numbered/catalog { BeltId, Kind }
import ../numbered/wear { unearth }

fn at(row: Size) -> Move { Move { pack: 0, row } }

fn letters(marks: [Fact]) -> Text {
  notes = count_off(small_draft().loom, notes_of(marks))
  List.filled_by(6, row => notes.tops.get(at(row)).map(hole => hole.letter) else ".").join("")
}

test "letters are counted from the start as far as the first gap" {
  expect letters([]) == "......"
  expect letters([:turn(at(0), :back), :turn(at(1), :back), :turn(at(3), :back)]) == "CB...."
}

test "letters are counted both ways from a pin" {
  expect letters([
    :turn(at(2), :forward),
    :turn(at(3), :forward),
    :top(at(3), :b),
    :turn(at(4), :back),
  ]) == ".DABA."
}

test "each kind of clash is found where it is" {
  belt = Belt.woven_from(small_draft())
  clashes = find_clashes(belt, count_off(belt.loom, notes_of([
    :turn(at(0), :forward),
    :thread(Thread { card: 2, hole: :a }, :gold),
    :turn(at(1), :forward),
    :top(at(1), :d),
    :turn(Move { pack: 1, row: 5 }, :back),
  ])))
  expect clashes == [:dye(Cell { row: 0, card: 2 }), :move(at(1)), :slant(Cell { row: 5, card: 1 })]
}

test "a full sheet with any one mistake shows a clash" {
  puzzle = unearth(BeltId { kind: each(Kind.all), number: 1 })
  facts = facts_of(puzzle.answer)
  for fact in facts {
    var marks = notes_of(facts)
    expect marks.spell_out(puzzle.answer)
    marks.add(match fact {
      :thread(thread, dye) => :thread(thread, if dye == :red { :blue } else { :red })
      :turn(move, turn) => :turn(move, turn.opposite())
      :top(_, _) => continue
    })

    expect not marks.spell_out(puzzle.answer)
    expect not find_clashes(puzzle.belt, count_off(puzzle.belt.loom, marks)).is_empty()
  }
}

test "marks that are off the sheet are dropped" {
  kept: List<Fact> = [:turn(at(5), :back), :thread(Thread { card: 2, hole: :d }, :red)]
  stray: List<Fact> = [
    :turn(at(6), :back),
    :top(Move { pack: 2, row: 0 }, :a),
    :thread(Thread { card: 3, hole: :a }, :red),
  ]
  expect keep_on_sheet(small_draft().loom, notes_of(kept + stray)) == notes_of(kept)
}
