// The wear that was chosen for a draft's puzzle, and any touches by hand, as they're saved.
import json { Json }
import ../challenge { Challenge, a_code_opens_what_was_set, code_for }
import ../puzzle { Puzzle }
import ../weaving { Draft }
import ./setting { Wear }
import ./sketch { is_within_limits }

// The belt is kept as a link's code, so it's checked as a link is when it's read back. The
// fields are private, so that neither can be had without naming the draft.
pub type Touches { wear: Wear, code: Text }

pub Touches is Json

pub fn Touches.new(wear: Wear, puzzle: Puzzle) -> Touches {
  require is_within_limits(puzzle.belt.loom)

  Touches { wear, code: code_for("", puzzle.belt) }
}

pub data Kept { wear: Wear, puzzle: Puzzle }

// There's nothing if the save is damaged, or was made on another draft.
pub fn Touches.kept_for(self, draft: Draft) -> Kept? {
  claim if result is some(kept) { kept.puzzle.answer == draft }

  puzzle = (try Challenge.open(@code)).puzzle
  if puzzle.answer == draft { Kept { wear: @wear, puzzle } } else { none }
}

// Their own draft gets the wear and the belt back, and any other gets neither.
pub proof fn touches_belong_to_their_draft(wear: Wear, puzzle: Puzzle, draft: Draft) {
  require is_within_limits(puzzle.belt.loom)

  claim if Touches(wear, puzzle) returns touches and touches.kept_for(draft) returns found {
    if draft == puzzle.answer {
      found is some(kept) and kept.wear == wear and kept.puzzle.belt == puzzle.belt
    } else {
      found is none
    }
  }

  a_code_opens_what_was_set("", puzzle)
}
