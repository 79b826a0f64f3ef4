// What's known, or believed, about a draft. Both the player and the solver keep notes.
import json { Json }
import ./weaving { Draft, Dye, Hole, Loom, Turn }

// One hole of one card.
pub data Thread is Json { card: Size, hole: Hole }

// One row of one pack.
pub data Move is Json { pack: Size, row: Size }

// The threads and turns make up the draft. Which hole is on top after a move follows from them,
// but it's often what the stitches give away first.
pub type Fact = thread(Thread, Dye) | turn(Move, Turn) | top(Move, Hole)

pub data Notes is Json {
  threads: Map<Thread, Dye> = Map(),
  turns: Map<Move, Turn> = Map(),
  tops: Map<Move, Hole> = Map(),
}

pub fn has_move(loom: Loom, move: Move) -> Bool {
  move.pack < loom.pack_count and move.row < loom.row_count
}

pub fn Fact.is_true_of(self, draft: Draft) -> Bool {
  match self {
    :thread(thread, dye) =>
      thread.card < draft.threading.size and draft.threading[thread.card][Int(thread.hole)] == dye
    :turn(move, turn) => has_move(draft.loom, move) and draft.plan[move.pack][move.row] == turn
    :top(move, hole) => has_move(draft.loom, move) and draft.top(move.pack, move.row) == hole
  }
}

pub spec fn Notes.are_true_of(self, draft: Draft) -> Bool {
  (every thread, dye in @threads { Fact.thread(thread, dye).is_true_of(draft) })
    and (every move, turn in @turns { Fact.turn(move, turn).is_true_of(draft) })
    and (every move, hole in @tops { Fact.top(move, hole).is_true_of(draft) })
}

pub fn Notes.add(edit self, fact: Fact) {
  match fact {
    :thread(thread, dye) => @threads[thread] = dye
    :turn(move, turn) => @turns[move] = turn
    :top(move, hole) => @tops[move] = hole
  }
}

pub fn Notes.with_fact(take self, fact: Fact) -> Notes {
  @add(fact)
  self
}

pub fn Notes.has(self, fact: Fact) -> Bool {
  match fact {
    :thread(thread, dye) => @threads.get(thread) == dye
    :turn(move, turn) => @turns.get(move) == turn
    :top(move, hole) => @tops.get(move) == hole
  }
}

pub spec fn Notes.are_among(self, others: Notes) -> Bool {
  (every thread, dye in @threads { others.threads.get(thread) == dye })
    and (every move, turn in @turns { others.turns.get(move) == turn })
    and (every move, hole in @tops { others.tops.get(move) == hole })
}

// Whether the notes say nothing yet of the hole or the move that a fact is about.
pub spec fn Notes.leave_open(self, fact: Fact) -> Bool {
  match fact {
    :thread(thread, _) => not @threads.has(thread)
    :turn(move, _) => not @turns.has(move)
    :top(move, _) => not @tops.has(move)
  }
}

// The draft that the notes give, unless they leave a hole or a turn blank.
pub fn Notes.draft_on(self, loom: Loom) -> Draft? {
  claim if result is some(draft) { draft.loom == loom and @spell_out(draft) }
  claim every draft: Draft {
    if draft.loom == loom and @spell_out(draft) { result is not none }
  }

  var threading = List<[Dye; 4]>(), plan = List<List<Turn>>()
  for card in 0..loom.cards.size {
    invariant every done, dyes in threading {
      every hole: Hole { @threads.get(Thread { card: done, hole }) == dyes[Int(hole)] }
    }

    threading.push(try @dyes_of(card))
  }

  for pack in 0..loom.pack_count { plan.push(try @turns_of(pack, loom.row_count)) }

  Draft(loom, threading, plan)
}

fn Notes.dyes_of(self, card: Size) -> [Dye; 4]? {
  [
    try @threads.get(Thread { card, hole: :a }),
    try @threads.get(Thread { card, hole: :b }),
    try @threads.get(Thread { card, hole: :c }),
    try @threads.get(Thread { card, hole: :d }),
  ]
}

fn Notes.turns_of(self, pack: Size, row_count: Size) -> List<Turn>? {
  claim if result is some(turns) {
    turns.size == row_count and every row, turn in turns { @turns.get(Move { pack, row }) == turn }
  } else {
    any row in 0..row_count { not @turns.has(Move { pack, row }) }
  }

  var turns = List<Turn>()
  for row in 0..row_count { turns.push(try @turns.get(Move { pack, row })) }
  turns
}

// Whether the notes give this draft's dye for every hole, and its turn for every move.
pub fn Notes.spell_out(self, draft: Draft) -> Bool {
  claim result
    == ((every card, dyes in draft.threading {
      every hole: Hole { @threads.get(Thread { card, hole }) == dyes[Int(hole)] }
    })
      and (every pack, turns in draft.plan {
        every row, turn in turns { @turns.get(Move { pack, row }) == turn }
      }))

  for card, dyes in draft.threading {
    if Hole.all.any(hole => @threads.get(Thread { card, hole }) != dyes[Int(hole)]) { return false }
  }

  for pack, turns in draft.plan {
    for row, turn in turns {
      if @turns.get(Move { pack, row }) != turn { return false }
    }
  }

  true
}
