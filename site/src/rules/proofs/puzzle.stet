part of puzzle

spec fn is_whole(belt: Belt) -> Bool {
  every cell: Cell {
    if belt.loom.has(cell) { belt.dyes.has(cell) and belt.slants.has(cell) }
  }
}

// A slant gives each turn, and the turns give each top from the first row down.
proof fn every_move_is_read(belt: Belt, notes: Notes, move: Move) {
  require is_whole(belt) and belt.loom.uses_every_pack() and is_dead_end(belt, notes)
  require has_move(belt.loom, move)

  claim notes.turns.has(move) and notes.tops.has(move)
  decreases move.row

  if move.row > 0 {
    every_move_is_read(belt, notes, Move { ..move, row: move.row - 1 })
  }

  if belt.loom.cards.find_where(it => it.pack == move.pack) is some(card) {
    prove is_spent(belt, notes, :slant(Cell { row: move.row, card }))
  }

  prove is_spent(belt, notes, :move(move))
}

proof fn every_shown_hole_is_read(belt: Belt, answer: Draft, notes: Notes, thread: Thread) {
  require is_whole(belt) and belt.loom.uses_every_pack() and is_dead_end(belt, notes)
  require answer.loom == belt.loom and notes.are_true_of(answer)
  require thread.card < belt.loom.cards.size

  spec pack = belt.loom.cards[thread.card].pack
  claim answer.hides(pack, thread.hole) or notes.threads.has(thread)

  prove every row in 0..belt.loom.row_count {
    answer.top(pack, row) != thread.hole or notes.threads.has(thread)
  } by {
    every_move_is_read(belt, notes, Move { pack, row })
    prove is_spent(belt, notes, :dye(Cell { row, card: thread.card }))
  }
}

proof fn a_whole_belt_tells_all(belt: Belt, answer: Draft, notes: Notes) {
  require is_whole(belt) and is_dead_end(belt, notes)
  require answer.loom == belt.loom and notes.are_true_of(answer)

  claim if answer.loom.uses_every_pack() and answer.shows_every_hole() { notes.spell_out(answer) }

  if answer.loom.uses_every_pack() and answer.shows_every_hole() {
    prove every move: Move {
      if has_move(belt.loom, move) { notes.turns.has(move) }
    } by {
      if has_move(belt.loom, move) { every_move_is_read(belt, notes, move) }
    }

    prove every thread: Thread {
      if thread.card < belt.loom.cards.size { notes.threads.has(thread) }
    } by {
      if thread.card < belt.loom.cards.size {
        every_shown_hole_is_read(belt, answer, notes, thread)
      }
    }
  }
}
