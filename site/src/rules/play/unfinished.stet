// Which belts have been left half done.
import ../notes { Notes, has_move }
import ../numbered/catalog { Kind }
import ../origin { Origin }
import ../weaving { Draft, Loom }
import ./marking { keep_on_board }

// The marks that are saved for a belt.
pub data Attempt { id: Origin, answer: Draft, saved: Notes }

// It has nothing of the answer, so the chest can't give any away.
pub data Unfinished { key id: Origin, loom: Loom, marks: Notes }

spec fn is_half_done(attempt: Attempt) -> Bool {
  (loom, saved) = (attempt.answer.loom, attempt.saved)
  has_mark = (any thread, _ in saved.threads { thread.card < loom.cards.size })
    or (any move, _ in saved.turns { has_move(loom, move) })
    or (any move, _ in saved.tops { has_move(loom, move) })
  has_mark and not saved.spell_out(attempt.answer)
}

fn entry_for(attempt: Attempt) -> Unfinished? {
  claim (result is not none) == is_half_done(attempt)
  claim if result is some(entry) { entry.id == attempt.id }

  marks = keep_on_board(attempt.answer.loom, attempt.saved)
  if marks == Notes {} or marks.spell_out(attempt.answer) { return none }
  Unfinished { id: attempt.id, loom: attempt.answer.loom, marks }
}

// Belts from links come last, in the order that they're given.
pub fn list_unfinished(attempts: [Attempt]) -> List<Unfinished> {
  claim every attempt in attempts {
    if is_half_done(attempt) {
      any entry in result { entry.id == attempt.id }
    }
  }

  claim every entry in result {
    any attempt in attempts { attempt.id == entry.id and is_half_done(attempt) }
  }

  claim every at in 1..result.size {
    match (result[at - 1].id, result[at].id) {
      (:numbered(before), :numbered(after)) => Int(before.kind) < Int(after.kind)
        or (before.kind == after.kind and before.number <= after.number)
      (:linked(_), :numbered(_)) => false
      (_, :linked(_)) => true
    }
  }

  var found = List<Unfinished>()
  for attempt in attempts { found.push(entry_for(attempt) else continue) }
  found.sort_by(entry => {
    if entry.id is :numbered(id) { (Int(id.kind), Int(id.number)) } else { (Kind.all.size, 0) }
  })

  found
}
