import random
import ../testing/samples { turns }
import ./belt { Remains }
import ./weaving { Card, Dye, Loom, Slant, Turn }

const row_count = 6
const two_dyes: List<Dye> = [:red, :blue]

// One pack of two cards, with a bit of `dyes` for each hole and a bit of `plan` for each row.
fn tiny_draft(dyes: Int, plan: Int) -> Draft {
  cards: List<Card> = [Card { pack: 0, twist: :s }, Card { pack: 0, twist: :z }]
  threading = List.filled_by(2, card => {
    holes = List.filled_by(4, hole => two_dyes[(dyes >> (card * 4 + hole)) & 1])
    [holes[0], holes[1], holes[2], holes[3]]
  })

  made = List.filled_by(row_count, row => Turn.all[(plan >> row) & 1])
  Draft(Loom(cards, [:sun], row_count), threading, [made])
}

// Tries every plan, and counts the threadings that go with it. It shares no code with the solver.
fn count_answers(belt: Belt) -> Int {
  var total = 0
  for plan in 0..1 << row_count {
    total += count_threadings(belt, plan, 0) * count_threadings(belt, plan, 1)
  }

  total
}

fn count_threadings(belt: Belt, plan: Int, card: Size) -> Int {
  var seen = Map<Int, Dye>(), hole = 3
  for row in 0..row_count {
    is_forward = (plan >> row) & 1 == 0
    hole = (hole + (if is_forward { 1 } else { 3 })) % 4
    cell = Cell { row, card }
    leans_left = is_forward == (card == 0)
    if belt.slants.get(cell) is some(slant) and (slant == :left) != leans_left { return 0 }
    dye = belt.dyes.get(cell) else continue
    if seen.get_or_insert(hole, dye) != dye { return 0 }
  }

  Dye.all.size.pow(4 - seen.size)
}

data Blow { row: Int where 0 <= it < row_count, card: Int where 0 <= it < 2, damage: Damage }

test "a belt is worn just as far as it keeps one answer" (dyes: u8, plan: u8, blows: List<Blow>) {
  answer = tiny_draft(dyes, plan)
  unworn = Puzzle.unworn(answer)
  expect (unworn is not none) == (count_answers(Belt.woven_from(answer)) == 1)

  var puzzle = unworn else return
  for blow in blows {
    cell = Cell { row: blow.row, card: blow.card }
    var worn = copy puzzle.belt
    worn.damage([cell], blow.damage)
    before = copy puzzle.belt
    has_one_answer = count_answers(worn) == 1
    expect puzzle.wear([cell], blow.damage) == has_one_answer
    expect puzzle.belt == if has_one_answer { worn } else { before }
  }
}

test "a whole row can be lost, but not the first, which ties the dyes to their letters" {
  draft = tiny_draft(0b0011_0011, 0)
  expect draft.plan == [turns("FFFFFF")]
  var puzzle = Puzzle.unworn(draft) else panic("every hole shows")
  expect not puzzle.wear([Cell { row: 0, card: 0 }, Cell { row: 0, card: 1 }], :rot)
  expect puzzle.wear([Cell { row: 1, card: 0 }, Cell { row: 1, card: 1 }], :rot)
  expect puzzle.belt.dyes.size == 10 and puzzle.belt.slants.size == 10
}

test "fading takes only the dye, and fraying only the slant" {
  var belt = Belt.woven_from(tiny_draft(0, 0))
  (faded, frayed) = (Cell { row: 2, card: 0 }, Cell { row: 3, card: 1 })
  belt.damage([faded], :fade)
  belt.damage([frayed], :fray)
  expect not belt.dyes.has(faded) and belt.slants.has(faded)
  expect belt.dyes.has(frayed) and not belt.slants.has(frayed)
}

// A stitch of a handmade belt may be lost, or not be the draft's at all.
test "a handmade belt is a puzzle just if it has one answer" (dyes: u8, plan: u8, seed: u8) {
  var rng = random.new(seed)
  draft = tiny_draft(dyes, plan)
  stitches = draft.loom.cells().map(cell => {
    stitch = draft.stitch(cell)
    dye = if rng.below(12) == 0 { two_dyes[rng.below(2)] } else { stitch.dye }
    slant = if rng.below(12) == 0 { Slant.all[rng.below(2)] } else { stitch.slant }
    Remains {
      dye: if rng.below(12) == 0 { none } else { some(dye) },
      slant: if rng.below(3) == 0 { none } else { some(slant) },
    }
  })

  belt = Belt.of(draft.loom, stitches)
  expect belt.loom.cells().map(cell => belt.remains(cell)) == stitches
  expect (Puzzle.recover(belt) is not none) == (count_answers(belt) == 1)
}
