// The places on the board, and what a click on each one writes.
import ./deduction { Clue, possible_tops }
import ./notes { Fact, Move, Notes, Thread }
import ./weaving { Cell, Dye }

pub type Spot = thread(Thread) | turn(Move) | top(Move) | stitch(Cell)

pub fn spot_of_clue(clue: Clue) -> Spot {
  match clue {
    :slant(cell) | :dye(cell) => :stitch(cell)
    :move(move) => :turn(move)
  }
}

// Writing the same thing twice rubs it out.
pub fn toggle(edit marks: Notes, fact: Fact) {
  if marks.has(fact) { marks.remove(fact) } else { marks.add(fact) }
}

// A hole takes the dye in hand. A turn or a letter steps through its two choices, and then blank.
pub fn click(edit marks: Notes, spot: Spot, brush: Dye) {
  match spot {
    :thread(thread) => toggle(edit marks, :thread(thread, brush))
    :turn(move) => cycle(edit marks, :turn(move, :forward), :turn(move, :back))
    :top(move) => {
      (one, other) = possible_tops(move.row)
      cycle(edit marks, :top(move, one), :top(move, other))
    }
    :stitch(_) => {}
  }
}

fn cycle(edit marks: Notes, first: Fact, second: Fact) {
  toggle(edit marks, if marks.has(first) or marks.has(second) { second } else { first })
}
