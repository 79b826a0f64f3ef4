// A belt that has exactly one answer.
import ./belt { Belt, Damage, Remains }
import ./deduction { is_dead_end, is_spent, solve }
import ./notes { Move, Notes, Thread, has_move }
import ./weaving { Cell, Draft, Hole }

part proofs/puzzle

pub type Puzzle { pub readonly belt: Belt, pub readonly answer: Draft }
  // The surviving stitches are the answer's own.
  claim @belt.fits(@answer)
  // They determine every hole's dye and every pack's turns.
  claim every draft: Draft {
    if @belt.fits(draft) {
      draft.threading == @answer.threading and draft.plan == @answer.plan
    }
  }
  // Nobody has to guess. In whatever order right marks are made, some clue has more to tell until
  // they spell out the answer.
  claim every notes: Notes {
    if notes.are_true_of(@answer) and is_dead_end(@belt, notes) { notes.spell_out(@answer) }
  }
  // Every hole's dye survives somewhere, so there's a spool for it.
  claim every dyes in @answer.threading {
    every hole: Hole { @belt.shows(dyes[Int(hole)]) }
  }

// The puzzle of an unworn belt. There's none if some hole never comes to the top.
pub fn Puzzle.unworn(answer: Draft) -> Puzzle? {
  claim if result is some(puzzle) { puzzle.answer == answer }
  claim if answer.loom.uses_every_pack() and answer.shows_every_hole() { result is not none }

  belt = Belt.woven_from(answer)
  notes = solve(belt)
  proof a_whole_belt_tells_all(belt, answer, notes)
  if notes.spell_out(answer) { Puzzle { belt, answer } } else { none }
}

// The puzzle of a belt that came without its answer. There's none if it has no answer, or needs a
// guess.
pub fn Puzzle.recover(belt: Belt) -> Puzzle? {
  claim if result is some(puzzle) { puzzle.belt == belt }

  // No puzzle is refused, or given another answer.
  claim every puzzle: Puzzle {
    if puzzle.belt == belt { result is some(found) and found.answer == puzzle.answer }
  }

  notes = solve(belt)
  prove every puzzle: Puzzle {
    if puzzle.belt == belt { belt.fits(puzzle.answer) and notes.spell_out(puzzle.answer) }
  } by {
    if puzzle.belt == belt {
      prove belt.fits(puzzle.answer)
      prove is_dead_end(puzzle.belt, notes)
    }
  }

  answer = try notes.draft_on(belt.loom)
  if belt.could_come_from(answer) { Puzzle { belt, answer } } else { none }
}

// Damages these stitches, unless the draft could then no longer be deduced.
pub fn Puzzle.wear(edit self, cells: [Cell], damage: Damage) -> ignorable Bool {
  claim @answer == old @answer
  claim if not result { identical(self, old self) }

  var worn = @belt
  worn.damage(cells, damage)
  if not solve(worn).spell_out(@answer) { return false }
  @belt = worn
  true
}

// Wears a whole stitch away, or makes any other whole. Returns false if the stitch can't be spared.
pub fn Puzzle.touch(edit self, cell: Cell) -> Bool {
  require @belt.loom.has(cell)

  if @belt.remains(cell).is_whole() { return @wear([cell], :rot) }
  @belt.make_whole(cell, @answer.stitch(cell))
  true
}
