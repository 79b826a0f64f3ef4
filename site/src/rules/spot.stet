// The spots on a board, and how the cursor moves among them.
import ./deduction { move_of }
import ./notes { Move, Thread, has_move }
import ./weaving { Cell, Hole, Loom }

pub type Spot =
  | hole(Thread)
  | twist(card: Size)
  | pack(card: Size)
  | stitch(Cell)
  | turn(Move)
  | top(Move)

// The boards differ only in which spots they offer. In play, a card's twist and pack are given, and
// a top can be pinned. In the workshop, the twist and the pack are chosen, and the tops just
// follow.
pub table Layout | rows_under_holes: Int | columns_per_pack: Int {
  play           | 0                     | 2
  workshop       | 2                     | 1
}

// The cursor treats a board as one grid. The cards are above the belt, at negative rows, and the
// turning plan is to its right.
pub data Grid { loom: Loom, layout: Layout }

pub table Direction | columns: Int | rows: Int {
  left              | -1           | 0
  right             | 1            | 0
  up                | 0            | -1
  down              | 0            | 1
}

const twist_row = -2
const pack_row = -1

spec fn Layout.offers(self, spot: Spot) -> Bool {
  match spot {
    :hole(_) | :stitch(_) | :turn(_) => true
    :twist(_) | :pack(_) => self == :workshop
    :top(_) => self == :play
  }
}

spec fn Grid.has(self, spot: Spot) -> Bool {
  @layout.offers(spot) and match spot {
    :hole(thread) => thread.card < @loom.cards.size
    :twist(card) | :pack(card) => card < @loom.cards.size
    :stitch(cell) => @loom.has(cell)
    :turn(move) | :top(move) => has_move(@loom, move)
  }
}

spec fn Grid.is_next_to(self, from: Spot, direction: Direction, spot: Spot) -> Bool {
  ((column, row), (to_column, to_row)) = (@position(from), @position(spot))
  match direction {
    :left => to_column == column - 1 and to_row == row
    :right => to_column == column + 1 and to_row == row
    :up => to_column == column and to_row == row - 1
    :down => to_column == column and to_row == row + 1
  }
}

// The cursor stays where it is at an edge.
pub fn Grid.step(self, from: Spot, direction: Direction) -> Spot {
  claim if @has(from) { @has(result) }

  // It goes to the spot that's next in that direction, wherever there is one.
  claim result == from or @is_next_to(from, direction, result)
  claim every spot: Spot {
    if @has(spot) and @is_next_to(from, direction, spot) { result == spot }
  }

  (column, row) = @position(from)
  @spot_at(column + direction.columns, row + direction.rows) else from
}

// Typing goes down each card's holes in turn, and from the last card to its stitches. So a whole
// draft can be typed without the arrows.
pub fn next_to_type(loom: Loom, typed: Thread) -> Spot {
  claim every layout: Layout {
    grid = Grid { loom, layout }
    if grid.has(:hole(typed)) and loom.row_count > 0 { grid.has(result) }
  }

  if typed.hole != :d {
    return :hole(Thread { ..typed, hole: typed.hole.after(:forward) })
  }

  if typed.card + 1 < loom.cards.size { return :hole(Thread { card: typed.card + 1, hole: :a }) }
  :stitch(Cell { row: 0, card: typed.card })
}

// In the workshop, the cursor's card, row or pack may go. It's then at the last that's left.
pub fn Grid.nearest(self, spot: Spot) -> Spot {
  require @loom.cards.size > 0 and @loom.row_count > 0
  claim if @layout.offers(spot) { @has(result) }
  claim if @has(spot) { result == spot }

  (last_card, last_row) = (@loom.cards.size - 1, @loom.row_count - 1)
  match spot {
    :hole(thread) => :hole(Thread { ..thread, card: min(thread.card, last_card) })
    :twist(card) => :twist(min(card, last_card))
    :pack(card) => :pack(min(card, last_card))
    :stitch(cell) => :stitch(Cell { row: min(cell.row, last_row), card: min(cell.card, last_card) })
    :turn(move) | :top(move) => {
      kept = Move { pack: min(move.pack, @loom.pack_count - 1), row: min(move.row, last_row) }
      if spot is :turn(_) { :turn(kept) } else { :top(kept) }
    }
  }
}

fn Grid.first_hole_row(self) -> Int { -(Hole.all.size + @layout.rows_under_holes) }

fn Grid.position(self, spot: Spot) -> (Int, Int) {
  match spot {
    :hole(thread) => (thread.card, @first_hole_row() + Int(thread.hole))
    :twist(card) => (card, twist_row)
    :pack(card) => (card, pack_row)
    :stitch(cell) => (cell.card, cell.row)
    :turn(move) => (@loom.cards.size + @layout.columns_per_pack * move.pack, move.row)
    :top(move) => (@loom.cards.size + @layout.columns_per_pack * move.pack + 1, move.row)
  }
}

fn Grid.spot_at(self, column: Int, row: Int) -> Spot? {
  if column < 0 or row < @first_hole_row() or row >= @loom.row_count { return none }
  if column >= @loom.cards.size {
    (past_belt, per_pack) = (column - @loom.cards.size, @layout.columns_per_pack)
    if row < 0 or past_belt >= per_pack * @loom.pack_count { return none }
    move = Move { pack: past_belt / per_pack, row }
    return if past_belt % per_pack == 0 { :turn(move) } else { :top(move) }
  }

  if row >= 0 { return :stitch(Cell { row, card: column }) }
  if Hole.all.get(row - @first_hole_row()) is some(hole) {
    return :hole(Thread { card: column, hole })
  }

  if row == twist_row { :twist(column) } else { :pack(column) }
}

// The id of the spot's button.
pub fn Spot.id(self) -> HtmlName {
  match self {
    :hole(thread) => "hole-{thread.card}-{Int(thread.hole)}"
    :twist(card) => "twist-{card}"
    :pack(card) => "pack-{card}"
    :stitch(cell) => "stitch-{cell.row}-{cell.card}"
    :turn(move) => "turn-{move.row}-{move.pack}"
    :top(move) => "top-{move.row}-{move.pack}"
  }
}

// The move that a spot is level with. A card has none.
pub fn move_at(loom: Loom, spot: Spot) -> Move? {
  match spot {
    :hole(_) | :twist(_) | :pack(_) => none
    :stitch(cell) => move_of(loom, cell)
    :turn(move) | :top(move) => move
  }
}

// The card that a spot belongs to. In the turning plan, a pack's first card stands for the rest.
pub fn card_at(loom: Loom, spot: Spot) -> Size {
  match spot {
    :hole(thread) => thread.card
    :twist(card) | :pack(card) => card
    :stitch(cell) => cell.card
    :turn(move) | :top(move) =>
      loom.cards.find_where(card => card.pack == move.pack) else panic("no pack is empty")
  }
}

// Whether a spot has a direct bearing on the cursor's. A move goes with its pack's stitches in that
// row, and a hole with the stitches that it's known to show in.
pub fn are_linked(loom: Loom, cursor: Spot, spot: Spot, known_top: fn(Move) -> Hole?) -> Bool {
  match (cursor, spot) {
    (:hole(thread), :stitch(cell)) | (:stitch(cell), :hole(thread)) =>
      thread.card == cell.card and known_top(move_of(loom, cell)) == thread.hole
    else => move_at(loom, cursor) is some(move) and move_at(loom, spot) == move
  }
}
