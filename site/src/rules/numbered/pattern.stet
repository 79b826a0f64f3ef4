// Designs a belt's draft, in the traditional manner: diagonals that meet in the middle, and that
// reversing the cards folds into chevrons and diamonds.
import random { Rng }
import ../weaving { Card, Draft, Dye, Emblem, Loom, Turn, Twist }
import ./catalog { BeltId, Kind }

// Each has a ground and then the dyes of the figure, chosen to stand out from each other.
const palettes: List<[Dye; 4]> = [
  [:red, :white, :blue, :gold],
  [:blue, :gold, :red, :white],
  [:blue, :white, :green, :gold],
  [:green, :gold, :red, :white],
  [:white, :red, :gold, :blue],
  [:red, :gold, :green, :white],
  [:white, :blue, :gold, :green],
]

// The order of a palette's dyes round a card. In each, some hole differs from the one opposite,
// which is what lets a dye show where a card stands.
const motifs: List<[Int; 4]> = [
  [0, 0, 1, 2],
  [0, 0, 1, 1],
  [0, 1, 0, 2],
  [0, 0, 2, 1],
  [0, 1, 1, 2],
]

pub fn design(id: BeltId) -> Draft {
  var rng = id.rng(:pattern)
  kind = id.kind
  left = left_cards(kind)
  right = left.reversed().map(card => Card { ..card, twist: Twist.z })
  threading = thread_cards(kind, left, edit rng)
  loom = Loom(left + right, Emblem.all[..kind.packs], kind.rows)
  Draft(loom, threading, plan_turns(kind, edit rng))
}

// The packs lie in stripes, from the edge of the belt to its middle.
fn left_cards(kind: Kind) -> List<Card> {
  half = kind.cards / 2
  List.filled_by(half, at => Card { pack: ((at + 1) * kind.packs - 1) / half, twist: :s })
}

fn thread_cards(kind: Kind, left: [Card], edit rng: Rng) -> List<[Dye; 4]> {
  palette = pick(palettes, edit rng)
  motif = pick(motifs, edit rng)
  start = rng.below(4)

  // Each card's dyes are one hole on from its neighbor's, which draws the diagonals.
  half = List.filled_by(left.size, at => {
    dyes = [0, 1, 2, 3].map(hole => palette[motif[(start + hole - at).floor_mod(4)]])
    if left[at].pack % 2 == 1 { counterchange(dyes, palette) } else { dyes }
  })

  // On the larger belts, one half isn't just a copy of the other.
  other_half = half.reversed().map(dyes => {
    if kind is :girdle | :sash { counterchange(dyes, palette) } else { dyes }
  })

  (half + other_half).map(dyes => [dyes[0], dyes[1], dyes[2], dyes[3]])
}

// Trades two of the figure's dyes, and leaves the ground as it is.
fn counterchange(dyes: [Dye], palette: [Dye; 4]) -> List<Dye> {
  (one, other) = (palette[1], palette[3])
  dyes.map(dye => if dye == one { other } else if dye == other { one } else { dye })
}

// No two packs turn alike all the way, or they'd really be one pack.
fn plan_turns(kind: Kind, edit rng: Rng) -> List<List<Turn>> {
  var plan = List<List<Turn>>()
  while plan.size < kind.packs {
    turns = runs_of_turns(kind.rows, edit rng)
    if not plan.has(turns) { plan.push(turns) }
  }

  plan
}

// Turns one way for a few rows, and then the other. One run is four rows long, so that every hole
// comes to the top.
fn runs_of_turns(row_count: Size, edit rng: Rng) -> List<Turn> {
  var runs: List<Int> = [4]
  while runs.sum() < row_count { runs.push(min(rng.between(2, 5), row_count - runs.sum())) }
  rng.shuffle(edit runs)

  var turns = List<Turn>(), turn = pick(Turn.all, edit rng)
  for length in runs {
    turns.grow_by(length, turn)
    turn = turn.opposite()
  }

  turns
}

fn pick<T: Copy>(choices: [T], edit rng: Rng) -> T { choices[rng.below(choices.size)] }
