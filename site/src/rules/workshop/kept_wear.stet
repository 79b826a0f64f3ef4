// The wear that was chosen for a draft's puzzle, as it's saved, with any touches by hand.
import json { Json }
import ../challenge { Challenge, a_code_opens_what_was_set, code_for }
import ../puzzle { Puzzle }
import ../weaving { Draft }
import ./sketch { is_within_limits }
import ./wear { Wear }

// The belt is kept as a link's code, so it's checked as a link is when it's read back. The
// fields are private, so that neither can be had without naming the draft.
pub type KeptWear { wear: Wear, code: Text }

pub KeptWear is Json

pub fn KeptWear.new(wear: Wear, puzzle: Puzzle) -> KeptWear {
  require is_within_limits(puzzle.belt.loom)

  KeptWear { wear, code: code_for("", puzzle.belt) }
}

// The chosen wear, and the puzzle as it now is. They differ by the touches, if there are any.
pub data Setting { wear: Wear, puzzle: Puzzle }

// There's nothing if the save is damaged, or was made on another draft.
pub fn KeptWear.setting_for(self, draft: Draft) -> Setting? {
  claim if result is some(setting) { setting.puzzle.answer == draft }

  puzzle = (try Challenge.open(@code)).puzzle
  if puzzle.answer == draft { Setting { wear: @wear, puzzle } } else { none }
}

// Its own draft gets the wear and the belt back, and any other gets neither.
pub proof fn a_kept_wear_belongs_to_its_draft(wear: Wear, puzzle: Puzzle, draft: Draft) {
  require is_within_limits(puzzle.belt.loom)

  claim if KeptWear(wear, puzzle) returns kept and kept.setting_for(draft) returns found {
    if draft == puzzle.answer {
      found is some(setting) and setting.wear == wear and setting.puzzle.belt == puzzle.belt
    } else {
      found is none
    }
  }

  a_code_opens_what_was_set("", puzzle)
}
