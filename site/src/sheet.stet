// What follows from the marks that a player has made, and where they disagree with the belt.
import ./belt { Belt }
import ./deduction { Clue, clues, follow_move, move_of, top_before }
import ./notes { Move, Notes, Thread, has_move }
import ./weaving { Cell, Draft, Dye, Loom, Slant }

// The marks, and every top hole that can be counted off from them: down from the start, and both
// ways from a hole that the player has pinned.
pub fn count_off(loom: Loom, marks: Notes) -> Notes {
  claim result.threads == marks.threads and result.turns == marks.turns
  claim every draft: Draft {
    if marks.are_true_of(draft) { result.are_true_of(draft) }
  }

  var notes = copy marks
  for pack in 0..loom.pack_count {
    for row in 0..loom.row_count { count_across(edit notes, Move { pack, row }) }
    for row in reverse 0..loom.row_count { count_across(edit notes, Move { pack, row }) }
  }

  notes
}

fn count_across(edit notes: Notes, move: Move) {
  if follow_move(notes, move) is some(:top(at, hole)) { notes.tops[at] = hole }
}

// The dye that the notes would weave in a cell, if they say enough.
pub fn dye_from(loom: Loom, notes: Notes, cell: Cell) -> Dye? {
  hole = try notes.tops.get(move_of(loom, cell))
  notes.threads.get(Thread { card: cell.card, hole })
}

pub fn slant_from(loom: Loom, notes: Notes, cell: Cell) -> Slant? {
  loom.cards[cell.card].twist.slant(try notes.turns.get(move_of(loom, cell)))
}

// Whether the notes contradict this clue. It never looks at the answer, so it gives nothing away.
pub fn is_clash(belt: Belt, notes: Notes, clue: Clue) -> Bool {
  // A player who has made no mistake is never told of one.
  claim every draft: Draft {
    if belt.fits(draft) and notes.are_true_of(draft) { not result }
  }

  match clue {
    :slant(cell) => belt.slants.get(cell) is some(found)
      and slant_from(belt.loom, notes, cell) is some(woven)
      and woven != found
    :dye(cell) => belt.dyes.get(cell) is some(found)
      and dye_from(belt.loom, notes, cell) is some(woven)
      and woven != found
    :move(move) => top_before(notes, move) is some(before)
      and notes.turns.get(move) is some(turn)
      and notes.tops.get(move) is some(after)
      and before.after(turn) != after
  }
}

pub fn find_clashes(belt: Belt, notes: Notes) -> List<Clue> {
  claim every draft: Draft {
    if belt.fits(draft) and notes.are_true_of(draft) { result.is_empty() }
  }

  clues(belt).filter(clue => is_clash(belt, notes, clue))
}

// Saved marks may have been edited by hand, and one that's off the sheet could never be rubbed out.
pub fn keep_on_sheet(loom: Loom, take marks: Notes) -> Notes {
  claim every thread: Thread {
    result.threads.get(thread)
      == if thread.card < loom.cards.size { (old marks).threads.get(thread) } else { none }
  }

  claim every move: Move {
    if move.pack < loom.pack_count and move.row < loom.row_count {
      result.turns.get(move) == (old marks).turns.get(move)
        and result.tops.get(move) == (old marks).tops.get(move)
    } else {
      not result.turns.has(move) and not result.tops.has(move)
    }
  }

  marks.threads.retain((thread, _) => thread.card < loom.cards.size)
  marks.turns.retain((move, _) => has_move(loom, move))
  marks.tops.retain((move, _) => has_move(loom, move))
  marks
}
