// The marks that a player writes at each spot, and the spots that a clash or a hint points at.
import ../deduction { Clue, move_of, possible_tops }
import ../notes { Fact, Move, Notes, Thread, has_move }
import ../spot { Spot }
import ../weaving { Dye, Hole, Loom, Turn }
import ./hint { Hint }

fn spot_of_clue(clue: Clue) -> Spot {
  match clue {
    :slant(cell) | :dye(cell) => :stitch(cell)
    :move(move) => :turn(move)
  }
}

// The spots that get a badge. A stitch that's wrong in both dye and slant is among them once.
pub fn spots_of_clashes(clashes: [Clue]) -> List<Spot> {
  claim every spot: Spot {
    result.has(spot) == any clash in clashes { spot_of_clue(clash) == spot }
  }

  claim result.all_distinct(spot => spot)

  var spots = List<Spot>()
  for clash in clashes { spots.push_unique(spot_of_clue(clash)) }
  spots
}

pub fn spot_of_fact(fact: Fact) -> Spot {
  match fact {
    :thread(thread, _) => :hole(thread)
    :turn(move, _) => :turn(move)
    :top(move, _) => :top(move)
  }
}

// The spots that a hint talks about, beginning with the one that it would change.
pub fn spots_of_hint(loom: Loom, hint: Hint) -> List<Spot> {
  claim match hint {
    :mistake(fact) | :step(_, fact) => result.first() == spot_of_fact(fact)
  }

  claim if hint is :step(:slant(cell) | :dye(cell), _) { result.has(:stitch(cell)) }

  match hint {
    :mistake(fact) => [spot_of_fact(fact)]
    :step(clue, fact) => [spot_of_fact(fact)] + match (clue, fact) {
      (:slant(cell), _) => [Spot.stitch(cell)]
      (:dye(cell), :top(_, hole)) => [
        Spot.stitch(cell),
        Spot.hole(Thread { card: cell.card, hole: hole.opposite() }),
      ]
      (:dye(cell), _) => [Spot.stitch(cell), Spot.top(move_of(loom, cell))]
      (:move(move), _) if move.row == 0 => [Spot.top(move)]
      (:move(move), _) => [Spot.top(Move { ..move, row: move.row - 1 }), Spot.top(move)]
    }
  }
}

// What's written at a spot. Nothing ever is at a stitch, or at what a card is given.
pub spec fn mark_at(marks: Notes, spot: Spot) -> Fact? {
  match spot {
    :hole(thread) => :thread(thread, try marks.threads.get(thread))
    :turn(move) => :turn(move, try marks.turns.get(move))
    :top(move) => :top(move, try marks.tops.get(move))
    :twist(_) | :pack(_) | :stitch(_) => none
  }
}

pub spec fn differ_only_at(spot: Spot, before: Notes, after: Notes) -> Bool {
  every other: Spot {
    other == spot or mark_at(after, other) == mark_at(before, other)
  }
}

// A hole takes the dye in hand. A turn or a letter steps through its two choices, and then blank.
pub fn click(marks: Notes, spot: Spot, brush: Dye) -> Notes {
  claim differ_only_at(spot, marks, result)
  claim if spot is :hole(thread) {
    result.threads.get(thread)
      == if marks.threads.get(thread) == brush { none } else { some(brush) }
  }

  claim if spot is :turn(move) {
    match marks.turns.get(move) {
      none => result.turns.get(move) == Turn.forward
      some(:forward) => result.turns.get(move) == Turn.back
      some(:back) => not result.turns.has(move)
    }
  }

  // Odd rows, as the page counts them, offer A and then C. Even rows offer B and then D.
  claim if spot is :top(move) {
    result.tops.get(move) == match (move.row % 2 == 0, marks.tops.get(move)) {
      (true, some(:a)) => some(Hole.c)
      (false, some(:b)) => some(Hole.d)
      (true, some(:c)) | (false, some(:d)) => none
      (true, _) => some(Hole.a)
      (false, _) => some(Hole.b)
    }
  }

  match spot {
    :hole(thread) => toggle(marks, :thread(thread, brush))
    :turn(move) => cycle(marks, :turn(move, :forward), :turn(move, :back))
    :top(move) => {
      (one, other) = possible_tops(move.row)
      cycle(marks, :top(move, one), :top(move, other))
    }
    :twist(_) | :pack(_) | :stitch(_) => marks
  }
}

// Writes a mark in place of whatever its spot had, as typing does.
pub fn put(marks: Notes, fact: Fact) -> Notes {
  claim mark_at(result, spot_of_fact(fact)) == fact
  claim differ_only_at(spot_of_fact(fact), marks, result)

  marks.with_fact(fact)
}

pub fn rub_out(take marks: Notes, spot: Spot) -> Notes {
  claim mark_at(result, spot) is none and differ_only_at(spot, old marks, result)

  match spot {
    :hole(thread) => _ = marks.threads.swap_remove(thread)
    :turn(move) => _ = marks.turns.swap_remove(move)
    :top(move) => _ = marks.tops.swap_remove(move)
    :twist(_) | :pack(_) | :stitch(_) => {}
  }

  marks
}

pub fn take_hint(marks: Notes, hint: Hint) -> Notes {
  claim match hint {
    :mistake(fact) => mark_at(result, spot_of_fact(fact)) is none
      and differ_only_at(spot_of_fact(fact), marks, result)
    :step(_, fact) => mark_at(result, spot_of_fact(fact)) == fact
      and differ_only_at(spot_of_fact(fact), marks, result)
  }

  match hint {
    :mistake(fact) => rub_out(marks, spot_of_fact(fact))
    :step(_, fact) => put(marks, fact)
  }
}

fn toggle(marks: Notes, fact: Fact) -> Notes {
  if marks.has(fact) { rub_out(marks, spot_of_fact(fact)) } else { put(marks, fact) }
}

fn cycle(marks: Notes, first: Fact, second: Fact) -> Notes {
  toggle(marks, if marks.has(first) or marks.has(second) { second } else { first })
}

// Saved marks may have been edited by hand, and one that's off the board could never be rubbed out.
pub fn keep_on_board(loom: Loom, take marks: Notes) -> Notes {
  claim every thread: Thread {
    result.threads.get(thread)
      == if thread.card < loom.cards.size { (old marks).threads.get(thread) } else { none }
  }

  claim every move: Move {
    if move.pack < loom.pack_count and move.row < loom.row_count {
      result.turns.get(move) == (old marks).turns.get(move)
        and result.tops.get(move) == (old marks).tops.get(move)
    } else {
      not result.turns.has(move) and not result.tops.has(move)
    }
  }

  marks.threads.retain((thread, _) => thread.card < loom.cards.size)
  marks.turns.retain((move, _) => has_move(loom, move))
  marks.tops.retain((move, _) => has_move(loom, move))
  marks
}
