// A worn belt, which is the evidence that the player works from.
import ./weaving { Cell, Draft, Dye, Loom, Slant, Stitch }

// A stitch may keep its dye, its slant, both or neither.
pub type Belt {
  pub readonly loom: Loom,
  pub readonly dyes: Map<Cell, Dye>,
  pub readonly slants: Map<Cell, Slant>,
}
  claim every cell, _ in @dyes { @loom.has(cell) }
  claim every cell, _ in @slants { @loom.has(cell) }

// Whether this draft could have woven the belt.
pub spec fn Belt.fits(self, draft: Draft) -> Bool {
  draft.loom == @loom
    and (every cell, dye in @dyes { draft.stitch(cell).dye == dye })
    and (every cell, slant in @slants { draft.stitch(cell).slant == slant })
}

pub spec fn Belt.shows(self, dye: Dye) -> Bool {
  any _, found in @dyes { found == dye }
}

pub fn Belt.surviving_dyes(self) -> List<Dye> {
  claim every dye: Dye { result.has(dye) == @shows(dye) }

  Dye.all.filter(dye => @dyes.any((_, found) => found == dye))
}

// The belt as it came off the loom.
pub fn Belt.woven_from(draft: Draft) -> Belt {
  claim result.fits(draft)
  claim every cell: Cell {
    if draft.loom.has(cell) { result.dyes.has(cell) and result.slants.has(cell) }
  }

  var belt = Belt { loom: draft.loom, dyes: Map(), slants: Map() }
  for row in 0..draft.loom.row_count {
    for card in 0..draft.loom.cards.size {
      cell = Cell { row, card }
      stitch = draft.stitch(cell)
      belt.dyes[cell] = stitch.dye
      belt.slants[cell] = stitch.slant
    }
  }

  belt
}

// What's left of one stitch, or as much of one as a player's marks would weave.
pub data Remains { dye: Dye?, slant: Slant? }

pub const lost = Remains { dye: none, slant: none }

pub fn Remains.whole(stitch: Stitch) -> Remains { Remains { dye: stitch.dye, slant: stitch.slant } }

pub fn Belt.remains(self, cell: Cell) -> Remains {
  Remains { dye: @dyes.get(cell), slant: @slants.get(cell) }
}

pub fn Remains.is_whole(self) -> Bool { @dye is not none and @slant is not none }

// A belt from the remains of its stitches, row by row.
pub fn Belt.of(loom: Loom, stitches: [Remains]) -> Belt {
  require stitches.size == loom.row_count * loom.cards.size
  claim result.loom == loom
  claim every at, cell in loom.cells() { result.remains(cell) == stitches[at] }

  var belt = Belt { loom, dyes: Map(), slants: Map() }
  cells = loom.cells()
  for at, cell in cells {
    invariant belt.loom == loom
    invariant every other, later in cells {
      belt.remains(later) == if other < at { stitches[other] } else { lost }
    }

    if stitches[at].dye is some(dye) { belt.dyes[cell] = dye }
    if stitches[at].slant is some(slant) { belt.slants[cell] = slant }
  }

  belt
}

pub fn Belt.could_come_from(self, draft: Draft) -> Bool {
  claim result == @fits(draft)

  draft.loom == @loom
    and @dyes.all((cell, dye) => draft.stitch(cell).dye == dye)
    and @slants.all((cell, slant) => draft.stitch(cell).slant == slant)
}

// A faded stitch has lost its dye, a frayed one its slant, and a rotted one both.
pub type Damage = fade | fray | rot

pub fn Belt.damage(edit self, cells: [Cell], damage: Damage) {
  // Wear only takes evidence away. It never changes any.
  claim every draft: Draft {
    if (old self).fits(draft) { @fits(draft) }
  }

  claim every cell: Cell {
    cells.has(cell) or @remains(cell) == (old self).remains(cell)
  }

  claim if damage == :rot {
    every cell in cells { not @dyes.has(cell) and not @slants.has(cell) }
  }

  for cell in cells {
    if damage != :fray { _ = @dyes.swap_remove(cell) }
    if damage != :fade { _ = @slants.swap_remove(cell) }
  }
}

pub fn Belt.make_whole(edit self, cell: Cell, stitch: Stitch) {
  require @loom.has(cell)

  @dyes[cell] = stitch.dye
  @slants[cell] = stitch.slant
}
