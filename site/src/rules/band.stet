// Lengthens a finished draft into a band.
import ./weaving { Cell, Draft, Loom, Turn, net_turn }

// Weaves the plan, then undoes its turns from last to first, and does all that `repeats` times.
// That's how a weaver keeps the threads behind the cards from twisting up, and it mirrors the
// pattern.
pub fn lengthen(draft: Draft, repeats: Size) -> Draft {
  require repeats > 0
  claim result.threading == draft.threading and result.loom.cards == draft.loom.cards
  claim result.loom.emblems == draft.loom.emblems
  claim result.loom.row_count == 2 * repeats * draft.loom.row_count
  claim every turns in result.plan { net_turn(turns) == 0 }

  // Every row has the turn that the printed sheet calls for.
  claim every pack, turns in draft.plan {
    every row, turn in result.plan[pack] { turn == turn_as_printed(turns, row) }
  }

  loom = Loom(draft.loom.cards, draft.loom.emblems, 2 * repeats * draft.loom.row_count)
  Draft(loom, draft.threading, draft.plan.map(turns => there_and_back(turns, repeats)))
}

// "Weave the plan, and then undo its turns from last to first", over and over.
spec fn turn_as_printed(plan: [Turn], row: Size) -> Turn {
  require plan.size > 0

  at = row % (2 * plan.size)
  if at < plan.size { return plan[at] }
  if plan[2 * plan.size - 1 - at] == :forward { :back } else { :forward }
}

fn there_and_back(turns: [Turn], repeats: Size) -> List<Turn> {
  claim result.size == 2 * repeats * turns.size and net_turn(result) == 0
  claim every row, turn in result { turn == turn_as_printed(turns, row) }

  once = turns + undoing(turns)
  var made = List<Turn>()
  for done in 0..repeats {
    invariant made.size == 2 * done * turns.size and net_turn(made) == 0

    made.extend(once)
  }

  made
}

fn undoing(turns: [Turn]) -> List<Turn> {
  claim result.size == turns.size and net_turn(result) == -net_turn(turns)
  claim every at, turn in result { turn != turns[turns.size - 1 - at] }

  var made = List<Turn>()
  for turn in turns { made.insert(0, turn.opposite()) }

  made
}

// The band begins with the very belt that the player restored.
pub proof fn a_band_begins_with_its_belt(draft: Draft, repeats: Size, cell: Cell) {
  require repeats > 0 and draft.loom.has(cell)

  claim if lengthen(draft, repeats) returns band { band.stitch(cell) == draft.stitch(cell) }
}
