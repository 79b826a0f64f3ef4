// A belt that has exactly one answer.
import ./belt { Belt, Damage }
import ./deduction { is_dead_end, is_spent, solve }
import ./notes { Move, Notes, Thread, has_move }
import ./weaving { Cell, Draft, Hole }

part proofs/puzzle

pub type Puzzle { pub readonly belt: Belt, pub readonly answer: Draft }
  // The surviving stitches are the answer's own.
  claim @belt.fits(@answer)
  // They determine every hole's dye and every pack's turns.
  claim every draft: Draft {
    if @belt.fits(draft) {
      draft.threading == @answer.threading and draft.plan == @answer.plan
    }
  }
  // Nobody has to guess. In whatever order right marks are made, some clue has more to tell until
  // they spell out the answer.
  claim every notes: Notes {
    if notes.are_true_of(@answer) and is_dead_end(@belt, notes) { notes.spell_out(@answer) }
  }
  // Every hole's dye survives somewhere, so there's a spool for it.
  claim every dyes in @answer.threading {
    every hole: Hole { @belt.shows(dyes[Int(hole)]) }
  }

// The puzzle of an unworn belt. There's none if some hole never comes to the top.
pub fn Puzzle.unworn(answer: Draft) -> Puzzle? {
  claim if result is some(puzzle) { puzzle.answer == answer }
  claim if answer.loom.uses_every_pack() and answer.shows_every_hole() { result is not none }

  belt = Belt.woven_from(answer)
  notes = solve(belt)
  proof a_whole_belt_tells_all(belt, answer, notes)
  if notes.spell_out(answer) { Puzzle { belt, answer } } else { none }
}

// The puzzle of a belt that came without its answer. There's none if it has no answer, or needs a
// guess.
pub fn Puzzle.recover(belt: Belt) -> Puzzle? {
  claim if result is some(puzzle) { puzzle.belt == belt }

  // No puzzle is refused, or given another answer.
  claim every puzzle: Puzzle {
    if puzzle.belt == belt { result is some(found) and found.answer == puzzle.answer }
  }

  notes = solve(belt)
  prove every puzzle: Puzzle {
    if puzzle.belt == belt { belt.fits(puzzle.answer) and notes.spell_out(puzzle.answer) }
  } by {
    if puzzle.belt == belt {
      prove belt.fits(puzzle.answer)
      prove is_dead_end(puzzle.belt, notes)
    }
  }

  answer = try notes.draft_on(belt.loom)
  if belt.could_come_from(answer) { Puzzle { belt, answer } } else { none }
}

// Whether all that one belt has is in the other, and none of it is in these cells.
spec fn makes_do_without(cells: [Cell], less: Belt, more: Belt) -> Bool {
  (every cell, dye in less.dyes { not cells.has(cell) and more.dyes.get(cell) == dye })
    and (every cell, slant in less.slants {
      not cells.has(cell) and more.slants.get(cell) == slant
    })
}

// Damages these stitches, unless the draft could then no longer be deduced.
pub fn Puzzle.wear(edit self, cells: [Cell], damage: Damage) -> ignorable Bool {
  claim @answer == old @answer
  claim if not result { identical(self, old self) }
  claim if result and damage == :rot {
    every cell in cells { is_lost(cell, @belt) }
  }

  // It isn't refused if some puzzle with this answer makes do with the other stitches.
  claim every other: Puzzle {
    if other.answer == @answer and makes_do_without(cells, other.belt, old @belt) { result }
  }

  var worn = @belt
  worn.damage(cells, damage)
  notes = solve(worn)
  prove every other: Puzzle {
    if other.answer == @answer and makes_do_without(cells, other.belt, @belt) {
      notes.spell_out(@answer)
    }
  } by {
    if other.answer == @answer and makes_do_without(cells, other.belt, @belt) {
      prove worn.fits(@answer)
      prove is_dead_end(other.belt, notes)
    }
  }

  if not notes.spell_out(@answer) { return false }
  @belt = worn
  true
}

spec fn agree_but_at(cell: Cell, one: Belt, other: Belt) -> Bool {
  one.loom == other.loom and every at: Cell {
    at == cell
      or (one.dyes.get(at) == other.dyes.get(at) and one.slants.get(at) == other.slants.get(at))
  }
}

spec fn is_lost(cell: Cell, belt: Belt) -> Bool {
  not belt.dyes.has(cell) and not belt.slants.has(cell)
}

// Wears a whole stitch away, or makes any other whole. Returns false if the stitch can't be spared.
pub fn Puzzle.touch(edit self, cell: Cell) -> Bool {
  require @belt.loom.has(cell)

  spec before = old @belt
  spec was_whole = before.dyes.has(cell) and before.slants.has(cell)
  spec woven = (old @answer).stitch(cell)
  claim @answer == old @answer and agree_but_at(cell, @belt, before)
  claim if not was_whole {
    result and @belt.dyes.get(cell) == woven.dye and @belt.slants.get(cell) == woven.slant
  }

  claim if was_whole and result { is_lost(cell, @belt) }
  claim if not result { identical(self, old self) }

  // A stitch stays only if the belt would be no puzzle without it.
  claim every other: Puzzle {
    if other.answer == @answer
        and agree_but_at(cell, other.belt, before)
        and is_lost(cell, other.belt) {
      result
    }
  }

  if @belt.remains(cell).is_whole() { return @wear([cell], :rot) }
  @belt.make_whole(cell, @answer.stitch(cell))
  true
}
