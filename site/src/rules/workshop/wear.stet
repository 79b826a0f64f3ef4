// Wears a player's own draft into a puzzle.
import crc
import json { Json }
import random { Rng }
import ../belt { Damage }
import ../puzzle { Puzzle }
import ../weaving { Cell, Draft, Hole, Loom }

// Each has this many thirds of the losses that the belt can bear.
pub table Wear | label: Str | thirds: Int {
  light        | "Light"    | 1
  heavy        | "Heavy"    | 2
  bare         | "Bare"     | 3
}

pub Wear is Json

pub data Hidden { pack: Size, hole: Hole }

// The first hole that's on top in no row, by pack and then by letter.
pub fn first_hidden(draft: Draft) -> Hidden? {
  claim (result is none) == draft.shows_every_hole()
  claim if result is some(hidden) {
    hidden.pack < draft.loom.pack_count and draft.hides(hidden.pack, hidden.hole)
  }

  claim every pack in 0..draft.loom.pack_count {
    every hole: Hole {
      if draft.hides(pack, hole) {
        result is some(first)
          and (first.pack < pack or (first.pack == pack and Int(first.hole) <= Int(hole)))
      }
    }
  }

  for pack in 0..draft.loom.pack_count {
    for hole in Hole.all {
      if not is_shown(draft, pack, hole) { return Hidden { pack, hole } }
    }
  }

  none
}

fn is_shown(draft: Draft, pack: Size, hole: Hole) -> Bool {
  for row in 0..draft.loom.row_count {
    if draft.top(pack, row) == hole { return true }
  }

  false
}

// One stitch's dye, or its slant.
data Loss { cell: Cell, damage: Damage }

// A belt, and all that it can lose, in the order that it goes.
pub type Decay { unworn: Puzzle, losses: List<Loss> }

// There's none if a hole is hidden. One pass is enough, since a belt that can't spare something now
// can't spare it once it has lost more.
pub fn Decay.plan(draft: Draft) -> Decay? {
  claim if result is some(decay) { decay.unworn.answer == draft }
  claim if draft.loom.uses_every_pack() and draft.shows_every_hole() { result is not none }

  unworn = try Puzzle.unworn(draft)
  var puzzle = copy unworn, losses = List<Loss>(), rng = random.new(seed_for(draft))
  for cell in tears_and_patches(draft.loom, edit rng) {
    for damage in [Damage.fade, Damage.fray] {
      if puzzle.wear([cell], damage) { losses.push(Loss { cell, damage }) }
    }
  }

  Decay { unworn, losses }
}

pub fn Decay.worn(self, wear: Wear) -> Puzzle {
  claim result.answer == @unworn.answer

  losses = @losses[..@losses.size * wear.thirds / 3]
  var puzzle = @unworn
  for damage in [Damage.fade, Damage.fray] {
    cells = losses.filter(loss => loss.damage == damage).map(loss => loss.cell)
    if not puzzle.wear(cells, damage) { panic("a belt can bear a part of what it bore whole") }
  }

  puzzle
}

// Only the cloth decides its wear, so a new title leaves that as it was.
fn seed_for(draft: Draft) -> u32 {
  stitches = draft.loom.cells().map(cell => draft.stitch(cell))
  crc.crc32(0, stitches.map(stitch => u8(Int(stitch.dye) * 2 + Int(stitch.slant))))
}

// Every cell, in the order that the wear reaches them: a torn row, then a ragged patch, and so on.
fn tears_and_patches(loom: Loom, edit rng: Rng) -> List<Cell> {
  var order = List<Cell>(), left = loom.cells()
  while not left.is_empty() {
    torn = left[rng.below(left.size)].row
    order.extend(left.filter(cell => cell.row == torn))
    left.retain(cell => cell.row != torn)
    if left.is_empty() { break }

    middle = copy left[rng.below(left.size)]
    nearest = left
      .map(cell => (2 * cell.distance_to(middle) + rng.below(3), cell))
      .sorted_by(((distance, _)) => distance)
    patch = nearest.first_items(loom.cards.size * 3 / 2).map(((_, cell)) => cell)
    order.extend(patch)
    left.retain(cell => not patch.has(cell))
  }

  order
}
