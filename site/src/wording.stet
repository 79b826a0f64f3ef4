// The sentences in which the page explains the belt.
import ./belt { Belt }
import ./deduction { Clue, move_of, top_before }
import ./notes { Notes }
import ./packs { pack_name }
import ./sheet { dye_from, slant_from }
import ./weaving { Cell }

fn place(cell: Cell) -> Text { "In row {cell.row + 1}, card {cell.card + 1}" }

fn known<T>(take value: T?) -> T { value else panic("only what's known is explained") }

pub fn explain_clash(belt: Belt, notes: Notes, clash: Clue) -> Text {
  match clash {
    :slant(cell) => {
      (found, woven) = (known(belt.slants.get(cell)), known(slant_from(belt.loom, notes, cell)))
      "{place(cell)} leans {found.name}, but your turn would make it lean {woven.name}."
    }
    :dye(cell) => {
      (found, woven) = (known(belt.dyes.get(cell)), known(dye_from(belt.loom, notes, cell)))
      hole = known(notes.tops.get(move_of(belt.loom, cell)))
      "{place(cell)} shows {found.label}, but your draft has {hole.letter} on top, which is {woven.label}."
    }
    :move(move) => {
      (before, after) = (known(top_before(notes, move)), known(notes.tops.get(move)))
      turn = known(notes.turns.get(move))
      "In row {move.row + 1}, the {pack_name(move.pack)} pack can't get from {before.letter} to {after.letter} by turning {turn.name}."
    }
  }
}
