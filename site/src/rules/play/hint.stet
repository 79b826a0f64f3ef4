// The next thing that a stuck player should do.
import ../deduction { Clue, clues, deduce, follows_from_clue, is_clue, is_dead_end, is_spent }
import ../notes { Fact, Notes }
import ../puzzle { Puzzle }
import ../weaving { Draft }
import ./counting { count_off }

pub type Hint = mistake(Fact) | step(Clue, Fact)

// Mistakes come first, since anything that's deduced from one would be wrong too.
pub fn next_hint(puzzle: Puzzle, marks: Notes) -> Hint? {
  claim if result is some(:mistake(fact)) { marks.has(fact) and not fact.is_true_of(puzzle.answer) }
  claim if result is some(:step(_, fact)) { fact.is_true_of(puzzle.answer) }
  claim if not marks.are_true_of(puzzle.answer) { result is some(:mistake(_)) }

  // There's a hint until the belt is restored.
  claim if result is none { marks.spell_out(puzzle.answer) }

  // A step is news. It's neither marked already, nor a letter that the plan shows by counting.
  claim if result is some(:step(_, fact)) {
    marks.leave_open(fact) and count_off(puzzle.belt.loom, marks).leave_open(fact)
  }

  // The clue that it points to is on the belt, and with the player's marks it's reason enough.
  claim if result is some(:step(clue, fact)) {
    is_clue(puzzle.belt, clue) and follows_from_clue(puzzle.belt, marks, clue, fact)
  }

  // Between two letters, the step is that row's turn, which is what its explanation says.
  claim if result is some(:step(:move(move), fact)) { fact is :turn(at, _) and at == move }

  if find_mistake(marks, puzzle.answer) is some(fact) { return :mistake(fact) }
  notes = count_off(puzzle.belt.loom, marks)
  all_clues = clues(puzzle.belt)
  for at, clue in all_clues {
    invariant every tried in all_clues[..at] { is_spent(puzzle.belt, notes, tried) }

    if deduce(puzzle.belt, notes, clue) is some(fact) { return :step(clue, fact) }
  }

  // A Puzzle has no dead end short of its answer.
  prove is_dead_end(puzzle.belt, notes)
  prove notes.are_true_of(puzzle.answer) and notes.spell_out(puzzle.answer)
  none
}

fn find_mistake(marks: Notes, answer: Draft) -> Fact? {
  claim if result is some(fact) {
    marks.has(fact) and not fact.is_true_of(answer)
  } else {
    marks.are_true_of(answer)
  }

  for move, turn in marks.turns {
    if not Fact.turn(move, turn).is_true_of(answer) { return :turn(move, turn) }
  }

  for move, hole in marks.tops {
    if not Fact.top(move, hole).is_true_of(answer) { return :top(move, hole) }
  }

  for thread, dye in marks.threads {
    if not Fact.thread(thread, dye).is_true_of(answer) { return :thread(thread, dye) }
  }

  none
}
