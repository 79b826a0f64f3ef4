// The reasoning that recovers a draft. The generator, the hints and the letters in the turning plan
// all use it, so a belt never needs a step that a hint can't explain.
import ./belt { Belt }
import ./notes { Fact, Move, Notes, Thread, has_move }
import ./weaving { Cell, Draft, Dye, Hole, Loom, first_top }

// Somewhere to look: a stitch's slant, a stitch's dye, or the holes on either side of a move.
pub type Clue = slant(Cell) | dye(Cell) | move(Move)

pub spec fn is_clue(belt: Belt, clue: Clue) -> Bool {
  match clue {
    :slant(cell) => belt.slants.has(cell)
    :dye(cell) => belt.dyes.has(cell)
    :move(move) => has_move(belt.loom, move)
  }
}

pub fn move_of(loom: Loom, cell: Cell) -> Move {
  require cell.card < loom.cards.size
  claim never panics

  Move { pack: loom.cards[cell.card].pack, row: cell.row }
}

// Every row moves a card by one hole, so only two of its holes can be on top in any one row.
pub fn possible_tops(row: Size) -> (Hole, Hole) {
  if row % 2 == 0 { (:a, :c) } else { (:b, :d) }
}

pub fn top_before(notes: Notes, move: Move) -> Hole? {
  if move.row == 0 { return first_top }
  notes.tops.get(Move { ..move, row: move.row - 1 })
}

// Whether a draft agrees with this one clue, whatever it makes of the rest of the belt. A move
// isn't evidence, so any draft on the loom agrees with it.
pub spec fn agrees_with_clue(belt: Belt, clue: Clue, draft: Draft) -> Bool {
  draft.loom == belt.loom and match clue {
    :slant(cell) => belt.slants.get(cell) is some(slant) and draft.stitch(cell).slant == slant
    :dye(cell) => belt.dyes.get(cell) is some(dye) and draft.stitch(cell).dye == dye
    :move(_) => true
  }
}

// Whether this clue and the notes are enough to force a fact.
pub spec fn follows_from_clue(belt: Belt, notes: Notes, clue: Clue, fact: Fact) -> Bool {
  every draft: Draft {
    if agrees_with_clue(belt, clue, draft) and notes.are_true_of(draft) { fact.is_true_of(draft) }
  }
}

// Whether the notes already have all that this clue can tell.
pub spec fn is_spent(belt: Belt, notes: Notes, clue: Clue) -> Bool {
  match clue {
    :slant(cell) => if belt.slants.has(cell) { notes.turns.has(move_of(belt.loom, cell)) }
    :dye(cell) => if belt.dyes.get(cell) is some(dye) {
      if notes.tops.get(move_of(belt.loom, cell)) is some(hole) {
        notes.threads.has(Thread { card: cell.card, hole })
      } else {
        (one, other) = possible_tops(cell.row)
        not has_other_dye(notes, Thread { card: cell.card, hole: one }, dye)
          and not has_other_dye(notes, Thread { card: cell.card, hole: other }, dye)
      }
    }
    :move(move) => match (top_before(notes, move), notes.turns.get(move), notes.tops.get(move)) {
      (some(_), some(_), none) | (none, some(_), some(_)) | (some(_), none, some(_)) => false
      else => true
    }
  }
}

pub spec fn is_dead_end(belt: Belt, notes: Notes) -> Bool {
  every clue: Clue {
    if is_clue(belt, clue) { is_spent(belt, notes, clue) }
  }
}

// Returns something new that follows from this clue and the notes, if anything does.
pub fn deduce(belt: Belt, notes: Notes, clue: Clue) -> Fact? {
  claim if result is some(fact) { follows_from_clue(belt, notes, clue, fact) }
  claim if result is some(fact) { notes.leave_open(fact) }
  claim if result is some(:thread(_, dye)) { belt.shows(dye) }
  claim (result is none) == is_spent(belt, notes, clue)

  // No order of reasoning can miss this fact for good.
  claim if result is some(fact) and is_clue(belt, clue) {
    every draft: Draft {
      every later: Notes {
        if belt.fits(draft)
            and later.are_true_of(draft)
            and notes.are_among(later)
            and is_spent(belt, later, clue) {
          later.has(fact)
        }
      }
    }
  }

  match clue {
    :slant(cell) => read_slant(belt, notes, cell)
    :dye(cell) => read_dye(belt, notes, cell)
    :move(move) => follow_move(notes, move)
  }
}

// A slant gives away the turn of its card's whole pack.
fn read_slant(belt: Belt, notes: Notes, cell: Cell) -> Fact? {
  claim if result is some(fact) { follows_from_clue(belt, notes, :slant(cell), fact) }

  slant = try belt.slants.get(cell)
  move = move_of(belt.loom, cell)
  if notes.turns.has(move) { return none }
  :turn(move, belt.loom.cards[cell.card].twist.turn_for(slant))
}

// A dye belongs to the hole that's on top. If that isn't known, the dye may rule out one of the two
// that it could be.
fn read_dye(belt: Belt, notes: Notes, cell: Cell) -> Fact? {
  claim if result is some(fact) { follows_from_clue(belt, notes, :dye(cell), fact) }

  dye = try belt.dyes.get(cell)
  move = move_of(belt.loom, cell)
  if notes.tops.get(move) is some(hole) {
    thread = Thread { card: cell.card, hole }
    return if notes.threads.has(thread) { none } else { :thread(thread, dye) }
  }

  (one, other) = possible_tops(cell.row)
  if has_other_dye(notes, Thread { card: cell.card, hole: one }, dye) { return :top(move, other) }
  if has_other_dye(notes, Thread { card: cell.card, hole: other }, dye) { return :top(move, one) }
  none
}

fn has_other_dye(notes: Notes, thread: Thread, dye: Dye) -> Bool {
  notes.threads.get(thread) is some(known) and known != dye
}

// Any two of the hole before, the turn and the hole after give the third.
pub fn follow_move(notes: Notes, move: Move) -> Fact? {
  claim if result is some(fact) {
    every draft: Draft {
      if notes.are_true_of(draft) { fact.is_true_of(draft) }
    }
  }

  match (top_before(notes, move), notes.turns.get(move), notes.tops.get(move)) {
    (some(before), some(turn), none) => :top(move, before.after(turn))
    (none, some(turn), some(after)) =>
      :top(Move { ..move, row: move.row - 1 }, after.after(turn.opposite()))
    (some(before), none, some(after)) =>
      :turn(move, if before.after(:forward) == after { :forward } else { :back })
    else => none
  }
}

// The belt's clues, from its first row to its last.
pub fn clues(belt: Belt) -> List<Clue> {
  claim every clue: Clue { result.has(clue) == is_clue(belt, clue) }

  var found = List<Clue>()
  for row in 0..belt.loom.row_count {
    invariant every clue: Clue {
      found.has(clue) == (is_clue(belt, clue) and row_of(clue) < row)
    }

    found.append(clues_in_row(belt, row))
  }

  found
}

spec fn row_of(clue: Clue) -> Int {
  match clue {
    :slant(cell) | :dye(cell) => cell.row
    :move(move) => move.row
  }
}

fn clues_in_row(belt: Belt, row: Size) -> List<Clue> {
  require row < belt.loom.row_count
  claim every clue in result { is_clue(belt, clue) and row_of(clue) == row }
  claim every pack in 0..belt.loom.pack_count { result.has(:move(Move { pack, row })) }
  claim every card in 0..belt.loom.cards.size {
    if belt.slants.has(Cell { row, card }) { result.has(:slant(Cell { row, card })) }
  }

  claim every card in 0..belt.loom.cards.size {
    if belt.dyes.has(Cell { row, card }) { result.has(:dye(Cell { row, card })) }
  }

  var found = List<Clue>()
  for card in 0..belt.loom.cards.size {
    if belt.slants.has(Cell { row, card }) { found.push(:slant(Cell { row, card })) }
  }

  for pack in 0..belt.loom.pack_count { found.push(:move(Move { pack, row })) }
  for card in 0..belt.loom.cards.size {
    if belt.dyes.has(Cell { row, card }) { found.push(:dye(Cell { row, card })) }
  }

  found
}

pub spec fn is_unmissable(belt: Belt, notes: Notes) -> Bool {
  every draft: Draft {
    every later: Notes {
      if belt.fits(draft) and later.are_true_of(draft) and is_dead_end(belt, later) {
        notes.are_among(later)
      }
    }
  }
}

// Everything that can be deduced from the belt, without a guess.
pub fn solve(belt: Belt) -> Notes {
  claim every draft: Draft {
    if belt.fits(draft) { result.are_true_of(draft) }
  }

  // A player who makes no mistake, and goes on while any clue has more to tell, finds all of it.
  claim is_unmissable(belt, result)
  claim is_dead_end(belt, result)
  claim every _, dye in result.threads { belt.shows(dye) }

  all_clues = clues(belt)
  var notes = Notes {}, is_stuck = false
  while not is_stuck {
    invariant is_unmissable(belt, notes)
    invariant if is_stuck { is_dead_end(belt, notes) }

    is_stuck = true
    for at, clue in all_clues {
      invariant is_unmissable(belt, notes)
      invariant if is_stuck {
        every tried in all_clues[..at] { is_spent(belt, notes, tried) }
      }

      notes.add(deduce(belt, notes, clue) else continue)
      is_stuck = false
    }
  }

  notes
}
