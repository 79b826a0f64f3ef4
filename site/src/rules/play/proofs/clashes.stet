part of clashes

// With every turn marked and no move clashing, the letters are those that the turns bring up.
proof fn letters_follow_turns(belt: Belt, notes: Notes, guess: Draft, move: Move) {
  require guess.loom == belt.loom and has_move(belt.loom, move)
  require notes.spell_out(guess) and is_counted_off(belt.loom, notes)
  require every other: Move {
    if has_move(belt.loom, other) { not is_clash(belt, notes, :move(other)) }
  }

  claim notes.tops.get(move) == guess.top(move.pack, move.row)
  decreases move.row

  if move.row > 0 {
    letters_follow_turns(belt, notes, guess, Move { ..move, row: move.row - 1 })
  }

  each_row_is_one_turn(guess, move.pack, move.row)
}

proof fn a_board_without_clashes_fits(belt: Belt, notes: Notes, guess: Draft) {
  require guess.loom == belt.loom and notes.spell_out(guess) and is_counted_off(belt.loom, notes)
  require every clue: Clue {
    if is_clue(belt, clue) { not is_clash(belt, notes, clue) }
  }

  claim belt.fits(guess)

  prove every move: Move {
    if has_move(belt.loom, move) { not is_clash(belt, notes, :move(move)) }
  }

  prove every cell, dye in belt.dyes { guess.stitch(cell).dye == dye } by {
    letters_follow_turns(belt, notes, guess, move_of(belt.loom, cell))
    prove not is_clash(belt, notes, :dye(cell))
  }

  prove every cell, slant in belt.slants { guess.stitch(cell).slant == slant } by {
    prove not is_clash(belt, notes, :slant(cell))
  }
}
