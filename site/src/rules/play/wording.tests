import ../numbered/aging { unearth }
import ../numbered/catalog { BeltId, Kind }
import ../weaving { Draft }
import ./counting { count_off }
import ./hint { next_hint }
import ./marking { take_hint }

// What a step should say, with every detail taken from the answer and none from the notes.
fn true_sentence(answer: Draft, clue: Clue, fact: Fact) -> Text {
  packs = ["sun", "moon", "star"]
  match (clue, fact) {
    (:slant(cell), :turn(_, _)) => {
      card = answer.loom.cards[cell.card]
      turn = answer.plan[card.pack][cell.row]
      "In row {cell.row + 1}, card {cell.card + 1} leans {answer.stitch(cell).slant.name}, "
        + "{if turn == :forward { "like" } else { "against" }} the stroke of its {card.twist.letter}. "
        + "So the {packs[card.pack]} pack turned {turn.name} in row {cell.row + 1}."
    }
    (:dye(cell), _) => {
      pack = answer.loom.cards[cell.card].pack
      (top, dye) = (answer.top(pack, cell.row), answer.stitch(cell).dye)
      shows = "In row {cell.row + 1}, card {cell.card + 1} shows {dye.label}"
      if fact is :thread(_, _) {
        return "{shows}, with {top.letter} on top. "
          + "So hole {top.letter} of card {cell.card + 1} is {dye.label}."
      }

      underneath = answer.threading[cell.card][(Int(top) + 2) % 4]
      expect underneath != dye
      "{shows}. Only {if cell.row % 2 == 0 { "A or C" } else { "B or D" }} can be on top there, "
        + "and its {top.opposite().letter} is {underneath.label}. "
        + "So the {packs[pack]} pack has {top.letter} on top in row {cell.row + 1}."
    }
    (:move(move), :turn(_, _)) => {
      before = if move.row == 0 { "D" } else { answer.top(move.pack, move.row - 1).letter }
      turn = answer.plan[move.pack][move.row]
      "The hole on top goes from {before} to {answer.top(move.pack, move.row).letter}. "
        + "So the {packs[move.pack]} pack turned {turn.name} in row {move.row + 1}."
    }
    else => panic("no such clue gives such a fact")
  }
}

test "every hint on the way through a belt says only what's true of its answer" {
  set_time_limit(120s)
  puzzle = unearth(BeltId { kind: each(Kind.all), number: each(1..=5) })
  var marks = Notes {}
  while next_hint(puzzle, marks) is some(hint) {
    :step(clue, fact) = copy hint else panic("a hint's step is never a mistake")
    said = explain_hint(puzzle.belt, count_off(puzzle.belt.loom, marks), hint)
    expect said == true_sentence(puzzle.answer, clue, fact)
    marks = take_hint(marks, hint)
  }
}
