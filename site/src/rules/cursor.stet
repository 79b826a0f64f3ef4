// Moves the cursor about the board, which it treats as one grid. The threading is above the belt,
// at negative rows, and the turning plan is to its right.
import ./notes { Move, Thread, has_move }
import ./play/marking { Spot }
import ./weaving { Cell, Hole, Loom }

pub table Direction | columns: Int | rows: Int {
  left              | -1           | 0
  right             | 1            | 0
  up                | 0            | -1
  down              | 0            | 1
}

// The cursor stays where it is at an edge.
pub fn step(loom: Loom, from: Spot, direction: Direction) -> Spot {
  claim if is_on_board(loom, from) { is_on_board(loom, result) }

  // It goes to the spot that's next in that direction, wherever there is one.
  claim result == from or is_next_to(loom, from, direction, result)
  claim every spot: Spot {
    if is_on_board(loom, spot) and is_next_to(loom, from, direction, spot) { result == spot }
  }

  (column, row) = position(loom, from)
  spot_at(loom, column + direction.columns, row + direction.rows) else from
}

spec fn is_on_board(loom: Loom, spot: Spot) -> Bool {
  match spot {
    :thread(thread) => thread.card < loom.cards.size
    :stitch(cell) => loom.has(cell)
    :turn(move) | :top(move) => has_move(loom, move)
  }
}

spec fn is_next_to(loom: Loom, from: Spot, direction: Direction, spot: Spot) -> Bool {
  ((column, row), (to_column, to_row)) = (position(loom, from), position(loom, spot))
  match direction {
    :left => to_column == column - 1 and to_row == row
    :right => to_column == column + 1 and to_row == row
    :up => to_column == column and to_row == row - 1
    :down => to_column == column and to_row == row + 1
  }
}

pub fn spot_id(loom: Loom, spot: Spot) -> HtmlName {
  (column, row) = position(loom, spot)
  "spot-{column}-{row + Hole.all.size}"
}

fn position(loom: Loom, spot: Spot) -> (Int, Int) {
  match spot {
    :thread(thread) => (thread.card, Int(thread.hole) - Hole.all.size)
    :stitch(cell) => (cell.card, cell.row)
    :turn(move) => (loom.cards.size + 2 * move.pack, move.row)
    :top(move) => (loom.cards.size + 2 * move.pack + 1, move.row)
  }
}

fn spot_at(loom: Loom, column: Int, row: Int) -> Spot? {
  if column < 0 or row >= loom.row_count { return none }
  if column < loom.cards.size {
    if row >= 0 { return :stitch(Cell { row, card: column }) }
    return :thread(Thread { card: column, hole: try Hole.all.get(row + Hole.all.size) })
  }

  past_belt = column - loom.cards.size
  if row < 0 or past_belt >= 2 * loom.pack_count { return none }
  move = Move { pack: past_belt / 2, row }
  if past_belt % 2 == 0 { :turn(move) } else { :top(move) }
}
