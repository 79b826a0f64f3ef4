// What follows from the marks that a player has made, and where they disagree with the belt.
import ../belt { Belt }
import ../deduction { Clue, clues, follow_move, is_clue, move_of, top_before }
import ../notes { Move, Notes, Thread, has_move }
import ../puzzle { Puzzle }
import ../weaving { Cell, Draft, Dye, Loom, Slant, each_row_is_one_turn }

part proofs/sheet

// Wherever a turn is known, the holes on its two sides are both known, or neither is.
pub spec fn is_counted_off(loom: Loom, notes: Notes) -> Bool {
  are_packs_counted(loom, notes, loom.pack_count)
}

spec fn are_packs_counted(loom: Loom, notes: Notes, packs: Int) -> Bool {
  every move: Move {
    if move.pack < packs and move.row < loom.row_count {
      is_counted_down(notes, move) and is_counted_up(notes, move)
    }
  }
}

spec fn is_counted_down(notes: Notes, move: Move) -> Bool {
  if notes.turns.has(move) and top_before(notes, move) is not none { notes.tops.has(move) }
}

spec fn is_counted_up(notes: Notes, move: Move) -> Bool {
  if notes.turns.has(move) and notes.tops.has(move) { top_before(notes, move) is not none }
}

// The marks, and every top hole that can be counted off from them: down from the start, and both
// ways from a hole that the player has pinned.
pub fn count_off(loom: Loom, marks: Notes) -> Notes {
  claim result.threads == marks.threads and result.turns == marks.turns
  claim every draft: Draft {
    if marks.are_true_of(draft) { result.are_true_of(draft) }
  }

  claim every move, hole in marks.tops { result.tops.get(move) == hole }
  claim is_counted_off(loom, result)

  var notes = copy marks
  for pack in 0..loom.pack_count {
    invariant are_packs_counted(loom, notes, pack)

    for row in 0..loom.row_count {
      invariant are_packs_counted(loom, notes, pack)
      invariant every above in 0..row { is_counted_down(notes, Move { pack, row: above }) }

      count_across(edit notes, Move { pack, row })
    }

    for row in reverse 0..loom.row_count {
      invariant are_packs_counted(loom, notes, pack)
      invariant every other in 0..loom.row_count {
        is_counted_down(notes, Move { pack, row: other })
      }

      invariant every below in row..loom.row_count {
        is_counted_up(notes, Move { pack, row: below })
      }

      count_across(edit notes, Move { pack, row })
    }
  }

  notes
}

fn count_across(edit notes: Notes, move: Move) {
  if follow_move(notes, move) is some(:top(at, hole)) { notes.tops[at] = hole }
}

// The dye that the notes would weave in a cell, if they say enough.
pub fn dye_from(loom: Loom, notes: Notes, cell: Cell) -> Dye? {
  hole = try notes.tops.get(move_of(loom, cell))
  notes.threads.get(Thread { card: cell.card, hole })
}

pub fn slant_from(loom: Loom, notes: Notes, cell: Cell) -> Slant? {
  loom.cards[cell.card].twist.slant(try notes.turns.get(move_of(loom, cell)))
}

// Whether the notes contradict this clue. It never looks at the answer, so it gives nothing away.
pub fn is_clash(belt: Belt, notes: Notes, clue: Clue) -> Bool {
  // A player who has made no mistake is never told of one.
  claim every draft: Draft {
    if belt.fits(draft) and notes.are_true_of(draft) { not result }
  }

  match clue {
    :slant(cell) => belt.slants.get(cell) is some(found)
      and slant_from(belt.loom, notes, cell) is some(woven)
      and woven != found
    :dye(cell) => belt.dyes.get(cell) is some(found)
      and dye_from(belt.loom, notes, cell) is some(woven)
      and woven != found
    :move(move) => top_before(notes, move) is some(before)
      and notes.turns.get(move) is some(turn)
      and notes.tops.get(move) is some(after)
      and before.after(turn) != after
  }
}

pub fn find_clashes(belt: Belt, notes: Notes) -> List<Clue> {
  claim every draft: Draft {
    if belt.fits(draft) and notes.are_true_of(draft) { result.is_empty() }
  }

  claim every clue: Clue {
    result.has(clue) == (is_clue(belt, clue) and is_clash(belt, notes, clue))
  }

  clues(belt).filter(clue => is_clash(belt, notes, clue))
}

// A wrong turn clashes with each slant that its move left. A wrong dye clashes with each stitch
// that shows its hole, once the notes have that hole on top there.
pub proof fn a_mark_against_a_stitch_clashes(belt: Belt, answer: Draft, notes: Notes, cell: Cell) {
  require belt.fits(answer) and belt.loom.has(cell)

  spec move = Move { pack: belt.loom.cards[cell.card].pack, row: cell.row }
  spec top = answer.top(move.pack, move.row)
  claim if belt.slants.has(cell) and notes.turns.get(move) is some(turn) {
    is_clash(belt, notes, :slant(cell)) == (turn != answer.plan[move.pack][move.row])
  }

  claim if belt.dyes.has(cell)
      and notes.tops.get(move) == top
      and notes.threads.get(Thread { card: cell.card, hole: top }) is some(dye) {
    is_clash(belt, notes, :dye(cell)) == (dye != answer.threading[cell.card][Int(top)])
  }
}

// A player who has filled in every hole and turn, as in `guess`, either has restored the belt or is
// shown a clash, whatever they've pinned.
pub proof fn a_full_sheet_is_right_or_clashes(puzzle: Puzzle, marks: Notes, guess: Draft) {
  require guess.loom == puzzle.belt.loom and marks.spell_out(guess)

  claim if count_off(puzzle.belt.loom, marks) returns notes
      and find_clashes(puzzle.belt, notes) returns clashes {
    marks.spell_out(puzzle.answer) or not clashes.is_empty()
  }

  if count_off(puzzle.belt.loom, marks) returns notes
      and find_clashes(puzzle.belt, notes) returns clashes
      and clashes.is_empty() {
    a_sheet_without_clashes_fits(puzzle.belt, notes, guess)
  }
}

// Saved marks may have been edited by hand, and one that's off the sheet could never be rubbed out.
pub fn keep_on_sheet(loom: Loom, take marks: Notes) -> Notes {
  claim every thread: Thread {
    result.threads.get(thread)
      == if thread.card < loom.cards.size { (old marks).threads.get(thread) } else { none }
  }

  claim every move: Move {
    if move.pack < loom.pack_count and move.row < loom.row_count {
      result.turns.get(move) == (old marks).turns.get(move)
        and result.tops.get(move) == (old marks).tops.get(move)
    } else {
      not result.turns.has(move) and not result.tops.has(move)
    }
  }

  marks.threads.retain((thread, _) => thread.card < loom.cards.size)
  marks.turns.retain((move, _) => has_move(loom, move))
  marks.tops.retain((move, _) => has_move(loom, move))
  marks
}
