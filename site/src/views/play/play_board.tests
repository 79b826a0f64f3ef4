import random
import test_tabs { css, open_tab }
import ../../rules/numbered/aging { unearth }
import ../../rules/numbered/catalog { BeltId, Kind }
import ../../testing/playing {
  advice, drawn, first_turns, hole, mark_hole, mark_turns, reading, stitch, tallies,
  thread_first_belt, top, turn,
}
import ../../testing/samples { scribble }
import ../../testing/saving { save_marks }

with test_tabs

fn shape(row: Int, card: Int, kind: Str) -> Text {
  "button[aria-label^=\"Row {row}, card {card}:\"] {kind}"
}

test "the board shows just what survives, and each card's pack and twist" {
  belt = unearth(BeltId { kind: :sash, number: 1 }).belt
  tab = open_tab("/?belt=sash-1")
  for cell in belt.loom.cells() {
    target = shape(cell.row + 1, cell.card + 1, "use")
    dye = belt.dyes.get(cell).map(it => "dye-{it.name}") else ""
    slant = belt.slants.get(cell).map(it => "lean-{it.name}") else ""
    expect (if tab.count(css(target)) == 0 { "" } else { drawn(tab, target) })
      == "{dye} {slant}".trim()
  }

  for index, card in belt.loom.cards {
    tablet = ".tablet:nth-child({index + 1})"
    expect tab.count(css("{tablet} .pack-{["sun", "moon", "star"][card.pack]}")) == 1
    expect tab.texts(css("{tablet} .twist")) == [if index < 6 { "S" } else { "Z" }]
    expect drawn(tab, "{tablet} .twist i") == if index < 6 { "lean-left" } else { "lean-right" }
  }
}

test "a lost stitch is mended as far as the marks go" {
  tab = open_tab("/")
  expect tab.count(css(".belt .mend, .belt .chalk")) == 0
  mark_turns(tab, "FB")
  expect drawn(tab, shape(2, 1, ".chalk")) == "lean-right"
  expect drawn(tab, shape(2, 6, ".chalk")) == "lean-left"
  mark_hole(tab, 1, "D", "red")
  expect drawn(tab, shape(2, 1, ".mend")) == "dye-red lean-right"
  expect reading(tab, stitch(2, 1)) == "lost"
  expect tallies(tab) == ["1 of 24", "2 of 8"]
}

test "a turn against the slants clashes until it's put right" {
  tab = open_tab("/")
  mark_turns(tab, "B")
  expect tab.count(css("[aria-invalid]")) == 6
  expect advice(tab)
    == ["6 clashes", "In row 1, card 1 leans left, but your turn would make it lean right."]
  tab.click(turn(1))
  expect tab.count(css("[aria-invalid]")) == 0 and advice(tab)[0] == "Start with the slants"
}

test "a stitch that's wrong in both color and slant is one clash" {
  tab = open_tab("/")
  mark_hole(tab, 1, "C", "gold")
  mark_turns(tab, "B")
  expect tab.count(css("[aria-invalid]")) == 6 and advice(tab)[0] == "6 clashes"
}

test "with every card rightly threaded, a wrong turn clashes once for each stitch" {
  tab = open_tab("/")
  thread_first_belt(tab)
  mark_turns(tab, "B")
  expect tab.count(css("[aria-invalid]")) == 6 and advice(tab)[0] == "6 clashes"
  tab.press("f")
  expect reading(tab, turn(1)) == "forward"
  expect tab.count(css("[aria-invalid]")) == 0 and advice(tab)[0] == "Cross the gaps"
}

test "whatever the marks are, the number of clashes that's told is the number of badges" {
  set_time_limit(120s)
  id = BeltId { kind: each(Kind.all), number: 3 }
  loom = unearth(id).belt.loom
  var rng = random.new(Int(id.kind))
  tab = open_tab("/?belt={id.slug()}")
  for percent in 0..=100 by 10 {
    save_marks(tab, id, scribble(loom, percent, edit rng))
    told = advice(tab)[0].cut(' ').0.to_int() else 0
    expect told == tab.count(css("[aria-invalid]"))
  }

  expect tab.count(css(".belt [aria-invalid]")) > 0 and tab.count(css(".plan [aria-invalid]")) > 0
}

test "a wrong dye and a wrong pin each clash" {
  tab = open_tab("/")
  mark_turns(tab, "F")
  mark_hole(tab, 2, "A", "gold")
  expect tab.attribute(stitch(1, 2), "aria-invalid") == "true"
  expect advice(tab)
    == ["1 clash", "In row 1, card 2 shows red, but your draft has A on top, which is gold."]
  tab.click(hole(2, "A"))
  tab.click(top(1))
  tab.click(top(1))
  expect tab.attribute(turn(1), "aria-invalid") == "true"
  expect advice(tab)[1] == "In row 1, the sun pack can't get from D to C by turning forward."
}

test "the whole draft restores the belt, which then can't be smudged" {
  tab = open_tab("/")
  thread_first_belt(tab)
  mark_turns(tab, first_turns[..7])
  expect advice(tab)[0] == "Cross the gaps"
  tab.click(turn(8))
  expect advice(tab)[0] == "Restored" and tab.count(css(".belt .yarn")) == 48
  expect drawn(tab, shape(2, 3, "use")) == "dye-red lean-left"
  tab.click(turn(8))
  expect reading(tab, turn(8)) == "forward"
}

test "shapes can stand in for the colors, and the choice is kept" {
  tab = open_tab("/")
  mark_hole(tab, 1, "A", "gold")
  expect tab.count(css(".shape")) == 0
  tab.click("Shapes for colors")
  tab.reload()
  expect drawn(tab, shape(1, 2, ".shape")) == "dye-red"
    and drawn(tab, ".threading .shape") == "dye-gold"
  expect tab.count(css(shape(8, 6, ".shape"))) == 0 and tab.count(css(".spools .shape")) == 3
}

test "a wrong pin that's left behind doesn't spoil the restored belt" {
  tab = open_tab("/")
  tab.click(top(2))
  tab.click(top(2))
  thread_first_belt(tab)
  mark_turns(tab, first_turns)
  expect advice(tab)[0] == "Restored" and tab.count(css("[aria-invalid]")) == 0
  expect reading(tab, top(2)) == "B" and drawn(tab, shape(2, 1, "use")) == "dye-gold lean-left"
}

test "a full board that's wrong only in the lost row isn't restored, and shows a clash" {
  tab = open_tab("/")
  thread_first_belt(tab)
  mark_turns(tab, "FBFBFFFF")
  expect tallies(tab) == ["24 of 24", "8 of 8"]
  expect advice(tab)[1] == "In row 3, card 5 shows gold, but your draft has A on top, which is red."

  // Pinning the right letter below the gap only moves the clash.
  tab.click(top(3))
  tab.click(top(3))
  expect advice(tab)
    == ["1 clash", "In row 3, the sun pack can't get from D to C by turning forward."]
}
