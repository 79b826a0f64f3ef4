// Where a player's marks disagree with the belt.
import ../belt { Belt }
import ../deduction { Clue, clues, is_clue, move_of, top_before }
import ../notes { Move, Notes, Thread, has_move }
import ../puzzle { Puzzle }
import ../weaving { Cell, Draft, each_row_is_one_turn }
import ./counting { count_off, dye_from, is_counted_off, slant_from }

part proofs/clashes

// Whether the notes contradict this clue. It never looks at the answer, so it gives nothing away.
pub fn is_clash(belt: Belt, notes: Notes, clue: Clue) -> Bool {
  // A player who has made no mistake is never told of one.
  claim every draft: Draft {
    if belt.fits(draft) and notes.are_true_of(draft) { not result }
  }

  match clue {
    :slant(cell) => belt.slants.get(cell) is some(found)
      and slant_from(belt.loom, notes, cell) is some(woven)
      and woven != found
    :dye(cell) => belt.dyes.get(cell) is some(found)
      and dye_from(belt.loom, notes, cell) is some(woven)
      and woven != found
    :move(move) => top_before(notes, move) is some(before)
      and notes.turns.get(move) is some(turn)
      and notes.tops.get(move) is some(after)
      and before.after(turn) != after
  }
}

pub fn find_clashes(belt: Belt, notes: Notes) -> List<Clue> {
  claim every draft: Draft {
    if belt.fits(draft) and notes.are_true_of(draft) { result.is_empty() }
  }

  claim every clue: Clue {
    result.has(clue) == (is_clue(belt, clue) and is_clash(belt, notes, clue))
  }

  clues(belt).filter(clue => is_clash(belt, notes, clue))
}

// A wrong turn clashes with each slant that its move left. A wrong dye clashes with each stitch
// that shows its hole, once the notes have that hole on top there.
pub proof fn a_mark_against_a_stitch_clashes(belt: Belt, answer: Draft, notes: Notes, cell: Cell) {
  require belt.fits(answer) and belt.loom.has(cell)

  spec move = Move { pack: belt.loom.cards[cell.card].pack, row: cell.row }
  spec top = answer.top(move.pack, move.row)
  claim if belt.slants.has(cell) and notes.turns.get(move) is some(turn) {
    is_clash(belt, notes, :slant(cell)) == (turn != answer.plan[move.pack][move.row])
  }

  claim if belt.dyes.has(cell)
      and notes.tops.get(move) == top
      and notes.threads.get(Thread { card: cell.card, hole: top }) is some(dye) {
    is_clash(belt, notes, :dye(cell)) == (dye != answer.threading[cell.card][Int(top)])
  }
}

// A player who has filled in every hole and turn, as in `guess`, either has restored the belt or is
// shown a clash, whatever they've pinned.
pub proof fn a_full_board_is_right_or_clashes(puzzle: Puzzle, marks: Notes, guess: Draft) {
  require guess.loom == puzzle.belt.loom and marks.spell_out(guess)

  claim if count_off(puzzle.belt.loom, marks) returns notes
      and find_clashes(puzzle.belt, notes) returns clashes {
    marks.spell_out(puzzle.answer) or not clashes.is_empty()
  }

  if count_off(puzzle.belt.loom, marks) returns notes
      and find_clashes(puzzle.belt, notes) returns clashes
      and clashes.is_empty() {
    a_board_without_clashes_fits(puzzle.belt, notes, guess)
  }
}
