// Small drafts for the tests, and ways to write them down.
import random { Rng }
import ../rules/belt { Belt }
import ../rules/notes { Fact, Move, Notes, Thread }
import ../rules/puzzle { Puzzle }
import ../rules/weaving { Card, Cell, Draft, Dye, Emblem, Hole, Loom, Turn, Twist }
import ../rules/workshop/sketch { CardCount, RowCount, Sketch }
import ../rules/workshop/wear { Decay, Wear }

// Reads turns such as "FFB".
pub fn turns(letters: Str) -> List<Turn> {
  letters.bytes.map(letter => if letter == 'F' { Turn.forward } else { Turn.back })
}

// Three cards. The outer two are one pack, and are threaded from opposite sides.
pub fn small_draft() -> Draft {
  cards: List<Card> = [
    Card { pack: 0, twist: :s },
    Card { pack: 1, twist: :s },
    Card { pack: 0, twist: :z },
  ]
  threading: List<[Dye; 4]> = [
    [:red, :gold, :blue, :white],
    [:white, :white, :red, :blue],
    [:blue, :red, :red, :gold],
  ]
  Draft(Loom(cards, [:sun, :moon], 6), threading, [turns("FFFFBB"), turns("BBBFFF")])
}

pub fn sun_move(row: Size) -> Move { Move { pack: 0, row } }

// Gold has the g, so green is v for vert.
pub fn initial(dye: Dye) -> Text {
  if dye == :green { "v" } else { dye.name[..1] }
}

// Each row's stitches, as the dye's initial and then < for a lean to the left, or > to the right.
pub fn cloth(draft: Draft) -> List<Text> {
  List.filled_by(draft.loom.row_count, row => {
    List
      .filled_by(draft.loom.cards.size, card => {
        stitch = draft.stitch(Cell { row, card })
        "{initial(stitch.dye)}{if stitch.slant == :left { "<" } else { ">" }}"
      })
      .join(" ")
  })
}

// The workshop's starting draft weaves this twice.
pub const chevron: List<Text> = [
  "r< w< w< w< w> w> w> r>",
  "w< r< w< w< w> w> r> w>",
  "w< w< r< w< w> r> w> w>",
  "w< w< w< r< r> w> w> w>",
]

// A worn belt is written as cloth is, with a dot for whatever is lost.
pub fn remains(belt: Belt) -> List<Text> {
  belt.loom.cells()
    .map(cell => {
      dye = belt.dyes.get(cell).map(initial) else "."
      slant = belt.slants.get(cell).map(slant => if slant == :left { "<" } else { ">" }) else "."
      "{dye}{slant}"
    })
    .chunks(belt.loom.cards.size)
    .map(row => row.join(" "))
}

// A mark for every thread and every turn of a draft.
pub fn facts_of(draft: Draft) -> List<Fact> {
  var facts = List<Fact>()
  for card, dyes in draft.threading {
    for hole in Hole.all { facts.push(:thread(Thread { card, hole }, dyes[Int(hole)])) }
  }

  for pack, made in draft.plan {
    for row, turn in made { facts.push(:turn(Move { pack, row }, turn)) }
  }

  facts
}

pub fn notes_of(facts: [Fact]) -> Notes {
  var notes = Notes {}
  for fact in facts { notes.add(fact) }
  notes
}

// Marks of every sort, made without a look at the belt, in about this percentage of the spots.
pub fn scribble(loom: Loom, percent: Int, edit rng: Rng) -> Notes {
  var facts = List<Fact>()
  for card in 0..loom.cards.size {
    for hole in Hole.all {
      facts.push(:thread(Thread { card, hole }, Dye.all[rng.below(5)]))
    }
  }

  for pack in 0..loom.pack_count {
    for row in 0..loom.row_count {
      facts.push(:turn(Move { pack, row }, Turn.all[rng.below(2)]))
      facts.push(:top(Move { pack, row }, Hole.all[row % 2 + 2 * rng.below(2)]))
    }
  }

  notes_of(facts.filter(_ => rng.below(100) < percent))
}

// A workshop's draft, with a few of the dyes or all of them. Its turns come in runs, so that most
// such drafts show every hole.
pub fn random_sketch(cards: CardCount, rows: RowCount, edit rng: Rng) -> Sketch {
  var sketch = Sketch.starting().changed(:card_count(cards)).changed(:row_count(rows))
  (dyes, emblems) =
    (rng.sample(Dye.all, 1 + rng.below(5)), rng.sample(Emblem.all, 1 + rng.below(3)))
  for card in 0..cards {
    sketch = sketch.changed(:twist(card, Twist.all[rng.below(2)]))
    sketch = sketch.changed(:pack(card, emblems[rng.below(emblems.size)]))
    for hole in Hole.all {
      sketch = sketch.changed(:dye(Thread { card, hole }, dyes[rng.below(dyes.size)]))
    }
  }

  for emblem in Emblem.all {
    var turn = Turn.all[rng.below(2)]
    for row in 0..rows {
      if rng.below(5) == 0 { turn = turn.opposite() }
      sketch = sketch.changed(:turn(row, emblem, turn))
    }
  }

  sketch
}

pub fn worn_puzzle(draft: Draft, wear: Wear) -> Puzzle {
  (Decay.plan(draft) else panic("every hole shows")).worn(wear)
}
