// The next thing that a stuck player should do.
import ./deduction { Clue, clues, deduce }
import ./notes { Fact, Notes }
import ./puzzle { Puzzle }
import ./sheet { count_off }
import ./weaving { Draft }

pub type Hint = mistake(Fact) | step(Clue, Fact)

// Mistakes come first, since anything that's deduced from one would be wrong too.
pub fn next_hint(puzzle: Puzzle, marks: Notes) -> Hint? {
  claim if result is some(:mistake(fact)) { marks.has(fact) and not fact.is_true_of(puzzle.answer) }
  claim if result is some(:step(_, fact)) { fact.is_true_of(puzzle.answer) }
  claim if not marks.are_true_of(puzzle.answer) { result is some(:mistake(_)) }

  if find_mistake(marks, puzzle.answer) is some(fact) { return :mistake(fact) }
  notes = count_off(puzzle.belt.loom, marks)
  for clue in clues(puzzle.belt) {
    if deduce(puzzle.belt, notes, clue) is some(fact) { return :step(clue, fact) }
  }

  none
}

fn find_mistake(marks: Notes, answer: Draft) -> Fact? {
  claim if result is some(fact) {
    marks.has(fact) and not fact.is_true_of(answer)
  } else {
    marks.are_true_of(answer)
  }

  for move, turn in marks.turns {
    if not Fact.turn(move, turn).is_true_of(answer) { return :turn(move, turn) }
  }

  for move, hole in marks.tops {
    if not Fact.top(move, hole).is_true_of(answer) { return :top(move, hole) }
  }

  for thread, dye in marks.threads {
    if not Fact.thread(thread, dye).is_true_of(answer) { return :thread(thread, dye) }
  }

  none
}
