// What follows from a player's marks: the letters in the "top" column, and the stitches that
// they'd weave.
import ../belt { Remains }
import ../deduction { follow_move, move_of, top_before }
import ../notes { Move, Notes, Thread }
import ../weaving { Cell, Draft, Dye, Loom, Slant }

// Wherever a turn is known, the holes on its two sides are both known, or neither is.
pub spec fn is_counted_off(loom: Loom, notes: Notes) -> Bool {
  are_packs_counted(loom, notes, loom.pack_count)
}

spec fn are_packs_counted(loom: Loom, notes: Notes, packs: Int) -> Bool {
  every move: Move {
    if move.pack < packs and move.row < loom.row_count {
      is_counted_down(notes, move) and is_counted_up(notes, move)
    }
  }
}

spec fn is_counted_down(notes: Notes, move: Move) -> Bool {
  if notes.turns.has(move) and top_before(notes, move) is not none { notes.tops.has(move) }
}

spec fn is_counted_up(notes: Notes, move: Move) -> Bool {
  if notes.turns.has(move) and notes.tops.has(move) { top_before(notes, move) is not none }
}

// The marks, and every top hole that can be counted off from them: down from the start, and both
// ways from a hole that the player has pinned.
pub fn count_off(loom: Loom, marks: Notes) -> Notes {
  claim result.threads == marks.threads and result.turns == marks.turns
  claim every draft: Draft {
    if marks.are_true_of(draft) { result.are_true_of(draft) }
  }

  claim every move, hole in marks.tops { result.tops.get(move) == hole }
  claim is_counted_off(loom, result)

  var notes = copy marks
  for pack in 0..loom.pack_count {
    invariant are_packs_counted(loom, notes, pack)

    for row in 0..loom.row_count {
      invariant are_packs_counted(loom, notes, pack)
      invariant every above in 0..row { is_counted_down(notes, Move { pack, row: above }) }

      count_across(edit notes, Move { pack, row })
    }

    for row in reverse 0..loom.row_count {
      invariant are_packs_counted(loom, notes, pack)
      invariant every other in 0..loom.row_count {
        is_counted_down(notes, Move { pack, row: other })
      }

      invariant every below in row..loom.row_count {
        is_counted_up(notes, Move { pack, row: below })
      }

      count_across(edit notes, Move { pack, row })
    }
  }

  notes
}

fn count_across(edit notes: Notes, move: Move) {
  if follow_move(notes, move) is some(:top(at, hole)) { notes.tops[at] = hole }
}

// The dye that the notes would weave in a cell, if they say enough.
pub fn dye_from(loom: Loom, notes: Notes, cell: Cell) -> Dye? {
  hole = try notes.tops.get(move_of(loom, cell))
  notes.threads.get(Thread { card: cell.card, hole })
}

pub fn slant_from(loom: Loom, notes: Notes, cell: Cell) -> Slant? {
  loom.cards[cell.card].twist.slant(try notes.turns.get(move_of(loom, cell)))
}

pub fn stitch_from(loom: Loom, notes: Notes, cell: Cell) -> Remains {
  Remains { dye: dye_from(loom, notes, cell), slant: slant_from(loom, notes, cell) }
}
