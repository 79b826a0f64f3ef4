// A puzzle that's been worn by hand, as it's saved.
import json { Json }
import ./challenge { Challenge, a_code_opens_what_was_set, code_for }
import ./puzzle { Puzzle }
import ./setting { Wear }
import ./sketch { is_within_limits }
import ./weaving { Draft }

// The belt is kept as a link's code, so it's checked as a link is when it's read back.
pub type Touches { pub readonly wear: Wear, code: Text }

pub Touches is Json

pub fn Touches.new(wear: Wear, puzzle: Puzzle) -> Touches {
  require is_within_limits(puzzle.belt.loom)

  Touches { wear, code: code_for("", puzzle.belt) }
}

// There's none if the save is damaged, or was made on another draft.
pub fn Touches.puzzle_for(self, draft: Draft) -> Puzzle? {
  claim if result is some(found) { found.answer == draft }

  puzzle = (try Challenge.open(@code)).puzzle
  if puzzle.answer == draft { puzzle } else { none }
}

pub proof fn touches_give_their_belt_back(wear: Wear, puzzle: Puzzle) {
  require is_within_limits(puzzle.belt.loom)

  claim if Touches(wear, puzzle) returns kept and kept.puzzle_for(puzzle.answer) returns found {
    kept.wear == wear and found is some(it) and it.belt == puzzle.belt
  }

  a_code_opens_what_was_set("", puzzle)
}
