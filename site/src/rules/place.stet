// The places on the workshop's board, which the cursor treats as one grid. Each card's holes, twist
// and pack are above the cloth, at negative rows, and the turns are to its right.
import ./cursor { Direction }
import ./deduction { move_of }
import ./notes { Move, Thread, has_move }
import ./weaving { Cell, Draft, Dye, Emblem, Hole, Loom }
import ./workshop/sketch { Change }

pub type Place = hole(Thread) | twist(card: Size) | pack(card: Size) | stitch(Cell) | turn(Move)

const first_hole_row = -6
const twist_row = -2
const pack_row = -1

spec fn is_on_board(loom: Loom, place: Place) -> Bool {
  match place {
    :hole(thread) => thread.card < loom.cards.size
    :twist(card) | :pack(card) => card < loom.cards.size
    :stitch(cell) => loom.has(cell)
    :turn(move) => has_move(loom, move)
  }
}

// The cursor stays where it is at an edge.
pub fn step(loom: Loom, from: Place, direction: Direction) -> Place {
  claim if is_on_board(loom, from) { is_on_board(loom, result) }

  (column, row) = position(loom, from)
  place_at(loom, column + direction.columns, row + direction.rows) else from
}

// The cursor's card, row or pack may have gone, and it's then at the last that's left.
pub fn nearest(loom: Loom, place: Place) -> Place {
  require loom.cards.size > 0 and loom.row_count > 0
  claim is_on_board(loom, result)
  claim if is_on_board(loom, place) { result == place }

  (last_card, last_row) = (loom.cards.size - 1, loom.row_count - 1)
  match place {
    :hole(thread) => :hole(Thread { ..thread, card: min(thread.card, last_card) })
    :twist(card) => :twist(min(card, last_card))
    :pack(card) => :pack(min(card, last_card))
    :stitch(cell) => :stitch(Cell { row: min(cell.row, last_row), card: min(cell.card, last_card) })
    :turn(move) =>
      :turn(Move { pack: min(move.pack, loom.pack_count - 1), row: min(move.row, last_row) })
  }
}

pub fn place_id(loom: Loom, place: Place) -> HtmlName {
  (column, row) = position(loom, place)
  "place-{column}-{row - first_hole_row}"
}

fn position(loom: Loom, place: Place) -> (Int, Int) {
  match place {
    :hole(thread) => (thread.card, first_hole_row + Int(thread.hole))
    :twist(card) => (card, twist_row)
    :pack(card) => (card, pack_row)
    :stitch(cell) => (cell.card, cell.row)
    :turn(move) => (loom.cards.size + move.pack, move.row)
  }
}

fn place_at(loom: Loom, column: Int, row: Int) -> Place? {
  if column < 0 or row >= loom.row_count { return none }
  if column >= loom.cards.size {
    pack = column - loom.cards.size
    return if row < 0 or pack >= loom.pack_count { none } else { :turn(Move { pack, row }) }
  }

  if row >= 0 { return :stitch(Cell { row, card: column }) }
  if row == pack_row { return :pack(column) }
  if row == twist_row { return :twist(column) }
  :hole(Thread { card: column, hole: try Hole.all.get(row - first_hole_row) })
}

// The move that a place is level with. A card has none.
pub fn move_at(loom: Loom, place: Place) -> Move? {
  match place {
    :turn(move) => move
    :stitch(cell) => move_of(loom, cell)
    else => none
  }
}

// A hole goes with the stitches that it shows in, and a move with its pack's stitches in that row.
pub fn are_linked(draft: Draft, cursor: Place, place: Place) -> Bool {
  match (cursor, place) {
    (:hole(thread), :stitch(cell)) | (:stitch(cell), :hole(thread)) => thread.card == cell.card
      and draft.top(draft.loom.cards[cell.card].pack, cell.row) == thread.hole
    else => move_at(draft.loom, cursor) is some(move) and move_at(draft.loom, place) == move
  }
}

// A hole takes the dye in hand, and the rest step through their choices. Nothing goes blank.
pub fn click(draft: Draft, place: Place, brush: Dye) -> Change? {
  loom = draft.loom
  match place {
    :hole(thread) => :dye(thread, brush)
    :twist(card) => :twist(card, if loom.cards[card].twist == :s { :z } else { :s })
    :pack(card) => :pack(card, next_emblem(loom.emblems[loom.cards[card].pack]))
    :stitch(_) => none
    :turn(move) =>
      :turn(move.row, loom.emblems[move.pack], draft.plan[move.pack][move.row].opposite())
  }
}

table next_emblem(emblem: Emblem) -> Emblem {
  :sun  => :moon
  :moon => :star
  :star => :sun
}
