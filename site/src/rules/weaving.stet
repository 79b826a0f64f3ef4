// How cards weave: what a turn does to a card, and the stitch that it leaves.
import json { Json }

pub table Dye | label: Str {
  red         | "red"
  gold        | "gold"
  blue        | "blue"
  green       | "green"
  white       | "white"
}

pub table Hole | letter: Str {
  a            | "A"
  b            | "B"
  c            | "C"
  d            | "D"
}

pub table Turn | step: Int {
  forward      | 1
  back         | -1
}

// The side from which a card is threaded. The middle stroke of its letter shows how a forward
// turn slants.
pub table Twist | letter: Str {
  s             | "S"
  z             | "Z"
}

// The way that the top of a stitch leans, so left is \ and right is /.
pub type Slant = left | right

// What tells one pack of cards from another. The page calls it the pack's sign.
pub type Emblem = sun | moon | star

pub Dye is Json
pub Hole is Json
pub Turn is Json
pub Twist is Json
pub Emblem is Json

// Every card starts with D on top, so that four forward turns show A, B, C and D.
pub const first_top = Hole.d

pub fn Turn.opposite(self) -> Turn {
  if self == :forward { :back } else { :forward }
}

// The hole that a quarter turn brings to the top, in place of this one.
pub table Hole.after(self, turn: Turn) -> Hole {
  :a | :forward => :b
  :b | :forward => :c
  :c | :forward => :d
  :d | :forward => :a
  :a | :back    => :d
  :b | :back    => :a
  :c | :back    => :b
  :d | :back    => :c
}

pub fn Hole.opposite(self) -> Hole { @after(:forward).after(:forward) }

pub table Twist.slant(self, turn: Turn) -> Slant {
  :s | :forward => :left
  :s | :back    => :right
  :z | :forward => :right
  :z | :back    => :left
}

// The turn that must have made a stitch with this slant.
pub fn Twist.turn_for(self, slant: Slant) -> Turn {
  claim every turn: Turn { (@slant(turn) == slant) == (turn == result) }

  if @slant(:forward) == slant { :forward } else { :back }
}

// How many quarter turns forward these add up to.
pub fn net_turn(turns: [Turn]) -> Int { turns.sum(turn => turn.step) }

proof fn each_turn_changes_parity(turns: [Turn]) {
  claim (net_turn(turns) + turns.size) % 2 == 0

  if turns.size > 0 { each_turn_changes_parity(turns[1..]) }
}

pub fn top_after(turns: [Turn]) -> Hole {
  claim if turns.size % 2 == 1 { result is :a | :c } else { result is :b | :d }

  proof each_turn_changes_parity(turns)
  Hole.all[(Int(first_top) + net_turn(turns)).floor_mod(4)]
}

pub data Card { pack: Size, twist: Twist }

// Rows, cards and packs count from 0 in the code, and from 1 on the page.
pub data Cell { row: Size, card: Size }
pub data Stitch { dye: Dye, slant: Slant }

pub fn Cell.distance_to(self, other: Cell) -> Int {
  (other.row - @row).abs() + (other.card - @card).abs()
}

// What the player is told about a belt from the start.
pub type Loom {
  pub readonly cards: List<Card>,
  pub readonly pack_count: Size,
  pub readonly emblems: List<Emblem>,  // One for each pack. A belt may have a star and no moon.
  pub readonly row_count: Size,
}
  claim every card in @cards { card.pack < @pack_count }
  claim @emblems.size == @pack_count

pub fn Loom.new(take cards: List<Card>, take emblems: List<Emblem>, row_count: Size) -> Loom {
  require cards.all(card => card.pack < emblems.size)

  Loom { cards, pack_count: emblems.size, emblems, row_count }
}

pub fn Loom.pack_name(self, pack: Size) -> Str { @emblems[pack].name }

pub fn Loom.move_count(self) -> Int { @pack_count * @row_count }

pub fn Loom.has(self, cell: Cell) -> Bool { cell.row < @row_count and cell.card < @cards.size }

pub spec fn Loom.uses_every_pack(self) -> Bool {
  every pack in 0..@pack_count {
    any card in @cards { card.pack == pack }
  }
}

// Every cell, row by row.
pub fn Loom.cells(self) -> List<Cell> {
  claim result.size == @row_count * @cards.size and result.all_distinct(cell => cell)
  claim every cell in result { @has(cell) }
  claim every cell: Cell {
    if @has(cell) { result.get(cell.row * @cards.size + cell.card) == cell }
  }

  width = @cards.size
  List.filled_by(@row_count * width, at => Cell { row: at / width, card: at % width })
}

// All that's needed to weave a belt. A card has no turns of its own, only its pack's, so there's
// no way to write a draft in which a pack comes apart.
pub type Draft {
  pub readonly loom: Loom,
  pub readonly threading: List<[Dye; 4]>,  // For each card, the dye in each hole.
  pub readonly plan: List<List<Turn>>,     // For each pack, the turn in each row.
}
  claim @threading.size == @loom.cards.size and @plan.size == @loom.pack_count
  claim every turns in @plan { turns.size == @loom.row_count }

pub fn Draft.new(
  take loom: Loom,
  take threading: List<[Dye; 4]>,
  take plan: List<List<Turn>>,
) -> Draft {
  require threading.size == loom.cards.size and plan.size == loom.pack_count
  require plan.all(turns => turns.size == loom.row_count)

  Draft { loom, threading, plan }
}

// The hole that's on top of a pack's cards once this row has been turned.
pub fn Draft.top(self, pack: Size, row: Size) -> Hole {
  require pack < @loom.pack_count and row < @loom.row_count
  claim never panics

  top_after(@plan[pack][..row + 1])
}

pub spec fn Draft.hides(self, pack: Size, hole: Hole) -> Bool {
  require pack < @loom.pack_count

  every row in 0..@loom.row_count { @top(pack, row) != hole }
}

pub spec fn Draft.shows_every_hole(self) -> Bool {
  every pack in 0..@loom.pack_count {
    every hole: Hole { not @hides(pack, hole) }
  }
}

pub fn Draft.stitch(self, cell: Cell) -> Stitch {
  require @loom.has(cell)
  claim never panics

  card = @loom.cards[cell.card]
  Stitch {
    dye: @threading[cell.card][Int(@top(card.pack, cell.row))],
    slant: card.twist.slant(@plan[card.pack][cell.row]),
  }
}

// A card never stands still or skips a hole, and turning it the other way undoes a turn.
pub proof fn a_turn_moves_one_hole(hole: Hole, turn: Turn) {
  claim (Int(hole.after(turn)) - Int(hole)).floor_mod(4) == if turn == :forward { 1 } else { 3 }
  claim hole.after(turn).after(turn.opposite()) == hole
}

pub proof fn each_row_is_one_turn(draft: Draft, pack: Size, row: Size) {
  require pack < draft.loom.pack_count and row < draft.loom.row_count

  spec before = if row == 0 { Hole.d } else { draft.top(pack, row - 1) }
  claim draft.top(pack, row) == before.after(draft.plan[pack][row])
}

// A stitch shows the thread that its row's turn brought up, and its slant tells which turn that
// was. Since that's the pack's turn, the cards of a pack never disagree.
pub proof fn a_stitch_follows_from_its_move(draft: Draft, cell: Cell) {
  require draft.loom.has(cell)

  spec card = draft.loom.cards[cell.card]
  spec turn = draft.plan[card.pack][cell.row]
  spec before = if cell.row == 0 { Hole.d } else { draft.top(card.pack, cell.row - 1) }
  claim draft.stitch(cell).dye == draft.threading[cell.card][Int(before.after(turn))]
  claim (draft.stitch(cell).slant == :left) == ((card.twist == :s) == (turn == :forward))
}
