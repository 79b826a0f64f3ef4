// Ages a numbered belt into a puzzle. Nothing here has to be careful, since a Puzzle refuses any
// damage that would cost it its one answer.
import random { Rng }
import ../belt { Damage }
import ../deduction { move_of }
import ../notes { Move }
import ../puzzle { Puzzle }
import ../weaving { Cell }
import ./catalog { BeltId }
import ./pattern { design }

pub fn unearth(id: BeltId) -> Puzzle {
  var puzzle = Puzzle.unworn(design(id)) else panic("every design shows all of its holes")
  var rng = id.rng(:wear)
  tear_rows(edit puzzle, id.kind.tears, edit rng)
  hide_moves(edit puzzle, id.kind.hidden, edit rng)
  rot_patches(edit puzzle, id.kind.rot, edit rng)
  puzzle
}

fn tear_rows(edit puzzle: Puzzle, count: Size, edit rng: Rng) {
  loom = copy puzzle.belt.loom
  var rows = List.filled_by(loom.row_count, row => row), torn = 0
  rng.shuffle(edit rows)
  for row in rows {
    if torn < count and puzzle.wear(loom.cells().filter(cell => cell.row == row), :rot) {
      torn += 1
    }
  }
}

// With none of its slants left, a move has to be worked out from the dyes. Most such moves lose
// their stitches altogether, and the rest are frayed.
fn hide_moves(edit puzzle: Puzzle, percent: Int, edit rng: Rng) {
  loom = copy puzzle.belt.loom
  for row in 0..loom.row_count {
    for pack in 0..loom.pack_count {
      if rng.below(100) >= percent { continue }
      cells = loom.cells().filter(cell => move_of(loom, cell) == Move { pack, row })
      is_gone = rng.below(3) > 0 and puzzle.wear(cells, :rot)
      if not is_gone { puzzle.wear(cells, :fray) }
    }
  }
}

// Patches spread from two places. Most of the stitches in them rot, and a few fade or fray.
const patch_damage: List<Damage> = [:fade, :rot, :rot, :fray, :rot, :fade, :rot, :rot]

fn rot_patches(edit puzzle: Puzzle, percent: Int, edit rng: Rng) {
  var cells = puzzle.belt.loom.cells()
  sources = rng.sample(cells, 2)
  rng.shuffle(edit cells)
  order = cells
    .map(cell => (distance_to_nearest(cell, sources) + rng.below(12), cell))
    .sorted_by(((distance, _)) => distance)

  for at, (_, cell) in order[..cells.size * percent / 100] {
    puzzle.wear([cell], patch_damage[at % patch_damage.size])
  }
}

fn distance_to_nearest(cell: Cell, others: [Cell]) -> Int {
  distances = others.map(other => cell.distance_to(other))
  distances.min() else panic("a patch starts somewhere")
}
