import ../../testing/samples { random_sketch, remains, turns }
import ../belt { Belt, Remains }
import ../deduction { clues, deduce }
import ../notes { Notes, Thread }
import ../play/counting { count_off }
import ../weaving { Card, Dye, Emblem }
import ./sketch { Sketch }

fn worn_belts(draft: Draft) -> List<Belt> {
  decay = Decay.plan(draft) else panic("every hole shows")
  Wear.all.map(wear => decay.worn(wear).belt)
}

fn kept(belt: Belt) -> Int { belt.dyes.size + belt.slants.size }

fn is_among(less: Belt, more: Belt) -> Bool {
  less.dyes.all((cell, dye) => more.dyes.get(cell) == dye)
    and less.slants.all((cell, slant) => more.slants.get(cell) == slant)
}

test "an all-white belt keeps a color for each hole and a slant for each row" {
  var sketch = Sketch.starting()
  for card in 0..8 {
    for hole in Hole.all { sketch = sketch.changed(:dye(Thread { card, hole }, :white)) }
  }

  [light, heavy, bare] = worn_belts(sketch.draft()) else panic("there are three")
  expect (kept(light), kept(heavy), bare.dyes.size, bare.slants.size) == (99, 70, 32, 8)
  expect is_among(bare, heavy) and is_among(heavy, light)
  expect Set.of(bare.dyes.keys().map(cell => (cell.card, cell.row % 4))).size == 32
  expect Set.of(bare.slants.keys().map(cell => cell.row)).size == 8
}

// Takes one step after another as the hints do, on a belt that may not be a puzzle.
fn hints_finish(belt: Belt, answer: Draft) -> Bool {
  all_clues = clues(belt)
  var marks = Notes {}
  loop {
    notes = count_off(belt.loom, marks)
    clue = all_clues.first_where(it => deduce(belt, notes, it) is not none) else break
    marks.add(deduce(belt, notes, clue) else panic("it has more to tell"))
  }

  marks.spell_out(answer)
}

fn check_wear(draft: Draft) {
  expect (Decay.plan(draft) is none) == (first_hidden(draft) is not none)
  if first_hidden(draft) is not none { return }
  [light, heavy, bare] = worn_belts(draft) else panic("there are three")
  whole = 2 * draft.loom.cells().size
  lost = whole - kept(bare)
  expect (whole - kept(light), whole - kept(heavy)) == (lost / 3, lost * 2 / 3)
  expect is_among(bare, heavy) and is_among(heavy, light)
  expect [light, heavy, bare].all(belt => hints_finish(belt, draft))
  for cell in draft.loom.cells() {
    for damage in [Damage.fade, Damage.fray] {
      var barer = copy bare
      barer.damage([cell], damage)
      expect barer == bare or not hints_finish(barer, draft)
    }
  }
}

test "Bare can spare nothing more, and the others have their share of its losses" {
  set_time_limit(300s)
  var rng = random.new(each(0..40))
  check_wear(random_sketch(rng.between(4, 12), rng.between(4, 16), edit rng).draft())
}

test "a touch changes just its stitch, and is refused only if hints couldn't then finish the belt" {
  set_time_limit(300s)
  var rng = random.new(each(0..12))
  var draft = random_sketch(rng.between(4, 12), rng.between(4, 16), edit rng).draft()
  while first_hidden(draft) is not none { draft = random_sketch(6, 8, edit rng).draft() }
  decay = Decay.plan(draft) else panic("every hole shows")
  var puzzle = decay.worn(each(Wear.all))
  cells = draft.loom.cells()
  for _ in 0..40 {
    at = rng.below(cells.size)
    woven = draft.stitch(cells[at])
    whole = Remains { dye: woven.dye, slant: woven.slant }
    var stitches = cells.map(cell => puzzle.belt.remains(cell))
    stitches[at] = if stitches[at] == whole { Remains { dye: none, slant: none } } else { whole }
    (before, wanted) = (copy puzzle.belt, Belt.of(draft.loom, stitches))
    is_fair = hints_finish(wanted, draft)
    expect puzzle.touch(cells[at]) == is_fair
    expect puzzle.answer == draft and puzzle.belt == if is_fair { wanted } else { before }
  }
}

test "the wear comes in tears and patches" {
  light = worn_belts(Sketch.starting().changed(:card_count(12)).changed(:row_count(16)).draft())[0]
  rows = remains(light)
  expect rows.any(row => row.replace(".", "").is_blank())
  expect rows.count(row => not row.has('.')) >= 6

  // Apart from the tears, what's lost lies together.
  patchy = light.loom.cells().filter(cell => {
    not light.dyes.has(cell) and rows[cell.row].bytes.count(it => it == '.') < 20
  })

  expect patchy.size >= 12
  expect patchy.all(cell => patchy.any(other => cell.distance_to(other) is 1 | 2))
}

fn draft_turned(plan: [Str]) -> Draft {
  cards = List.filled_by(plan.size, pack => Card { pack, twist: :s })
  loom = Loom(cards, Emblem.all[..plan.size], plan[0].size)
  Draft(loom, cards.map(_ => [Dye.red; 4]), plan.map(letters => turns(letters)))
}

test "the first hidden hole is told, by pack and then by letter" {
  expect first_hidden(draft_turned(["FFFBFB"])) == Hidden { pack: 0, hole: :d }
  expect first_hidden(draft_turned(["FFFFFB"])) is none
  expect first_hidden(draft_turned(["FFFFFB", "FBFBFB"])) == Hidden { pack: 1, hole: :b }
  expect first_hidden(draft_turned(["FFFBFB", "BFBFBF"])) == Hidden { pack: 0, hole: :d }
}

// Every plan of up to eight rows is tried.
test "a draft can be set just when no hole is hidden" {
  for rows in 4..=8 {
    for bits in 0..1 << rows {
      letters = List.filled_by(rows, row => if (bits >> row) & 1 == 0 { Text("F") } else { "B" })
      draft = draft_turned([letters.join("")])
      expect (Decay.plan(draft) is none) == (first_hidden(draft) is not none)
    }
  }
}
