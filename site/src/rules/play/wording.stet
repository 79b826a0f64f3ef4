// The sentences in which the page explains the belt.
import ../belt { Belt }
import ../deduction { Clue, move_of, possible_tops, top_before }
import ../notes { Fact, Notes, Thread }
import ../weaving { Cell, Loom }
import ./counting { dye_from, slant_from }
import ./hint { Hint }

fn place(cell: Cell) -> Text { "In row {cell.row + 1}, card {cell.card + 1}" }

fn known<T>(take value: T?) -> T { value else panic("only what's known is explained") }

pub fn explain_clash(belt: Belt, notes: Notes, clash: Clue) -> Text {
  match clash {
    :slant(cell) => {
      (found, woven) = (known(belt.slants.get(cell)), known(slant_from(belt.loom, notes, cell)))
      "{place(cell)} leans {found.name}, but your turn would make it lean {woven.name}."
    }
    :dye(cell) => {
      (found, woven) = (known(belt.dyes.get(cell)), known(dye_from(belt.loom, notes, cell)))
      hole = known(notes.tops.get(move_of(belt.loom, cell)))
      "{place(cell)} shows {found.label}, but your draft has {hole.letter} on top, which is {woven.label}."
    }
    :move(move) => {
      (before, after) = (known(top_before(notes, move)), known(notes.tops.get(move)))
      turn = known(notes.turns.get(move))
      "In row {move.row + 1}, the {belt.loom.pack_name(move.pack)} pack can't get from {before.letter} to {after.letter} by turning {turn.name}."
    }
  }
}

pub fn explain_hint(belt: Belt, notes: Notes, hint: Hint) -> Text {
  match hint {
    :mistake(fact) => "You've marked that {state(belt.loom, fact)}, which is wrong."
    :step(clue, fact) => "{give_reason(belt, notes, clue)} So {state(belt.loom, fact)}."
  }
}

fn state(loom: Loom, fact: Fact) -> Text {
  match fact {
    :thread(thread, dye) => "hole {thread.hole.letter} of card {thread.card + 1} is {dye.label}"
    :turn(move, turn) =>
      "the {loom.pack_name(move.pack)} pack turned {turn.name} in row {move.row + 1}"
    :top(move, hole) =>
      "the {loom.pack_name(move.pack)} pack has {hole.letter} on top in row {move.row + 1}"
  }
}

fn give_reason(belt: Belt, notes: Notes, clue: Clue) -> Text {
  match clue {
    :slant(cell) => slant_reason(belt, cell)
    :dye(cell) => dye_reason(belt, notes, cell)
    :move(move) => {
      (before, after) = (known(top_before(notes, move)), known(notes.tops.get(move)))
      "The hole on top goes from {before.letter} to {after.letter}."
    }
  }
}

fn slant_reason(belt: Belt, cell: Cell) -> Text {
  slant = known(belt.slants.get(cell))
  twist = belt.loom.cards[cell.card].twist
  way = if twist.turn_for(slant) == :forward { "like" } else { "against" }
  "{place(cell)} leans {slant.name}, {way} the stroke of its {twist.letter}."
}

fn dye_reason(belt: Belt, notes: Notes, cell: Cell) -> Text {
  dye = known(belt.dyes.get(cell))
  shows = "{place(cell)} shows {dye.label}"
  if notes.tops.get(move_of(belt.loom, cell)) is some(hole) {
    return "{shows}, with {hole.letter} on top."
  }

  (one, other) = possible_tops(cell.row)
  is_first_out = notes.threads.get(Thread { card: cell.card, hole: one }) is some(it) and it != dye
  ruled_out = if is_first_out { one } else { other }
  its_dye = known(notes.threads.get(Thread { card: cell.card, hole: ruled_out }))
  "{shows}. Only {one.letter} or {other.letter} can be on top there, and its {ruled_out.letter} is {its_dye.label}."
}
