import ../../testing/samples { chevron, cloth, turns }
import ../numbered/catalog { BeltId }
import ../numbered/pattern { design }

test "the starting draft weaves a red chevron on white" {
  draft = Sketch.starting().draft()
  expect cloth(draft) == chevron + chevron
  expect draft.loom.emblems == [:sun] and draft.plan == [turns("FFFFFFFF")]
}

test "a pack with no cards is left out of the draft, and its turns wait" {
  starred = Sketch.starting().changed(:pack(7, :star)).changed(:turn(7, :star, :back))
  expect starred.draft().loom.emblems == [:sun, :star]
  expect starred.draft().plan == [turns("FFFFFFFF"), turns("FFFFFFFB")]
  expect cloth(starred.draft())[7] == "w< w< w< r< r> w> w> w<"

  emptied = starred.changed(:pack(7, :sun)).changed(:row_count(9))
  expect emptied.draft().loom.emblems == [:sun]
  expect emptied.changed(:pack(0, :star)).draft().plan == [turns("FFFFFFFFF"), turns("FFFFFFFBB")]
}

test "cards and rows come and go at the end, and a new one copies the last" {
  cut = Sketch.starting().changed(:turn(3, :sun, :back)).changed(:row_count(4))
  draft = cut.changed(:card_count(4)).changed(:card_count(5)).changed(:row_count(5)).draft()
  expect cloth(draft)
    == ["r< w< w< w< w<", "w< r< w< w< w<", "w< w< r< w< w<", "w> r> w> w> w>", "r> w> w> w> w>"]
}

test "a blank title reads Untitled" {
  expect shown_title(each("", "  ", "\u{a0}\u{3000}")) == "Untitled"
  expect shown_title(" Ash  tree ") == "Ash  tree"
}

test "a saved draft that breaks the limits isn't read" {
  card = `{"dyes":["red","gold","blue","green"],"twist":"z","emblem":"moon"}`
  row = `["forward","back","forward"]`
  (title, cards, rows) = (each(40, 41), each(3, 4, 12, 13), each(3, 4, 16, 17))
  text = `{"title":"`
    + "🧶".repeat(title)
    + `","cards":[`
    + List.filled(cards, card).join(",")
    + `],"rows":[`
    + List.filled(rows, row).join(",")
    + "]}"
  expect (json.try_decode<Sketch>(text) is not none)
    == (title == 40 and cards is 4 | 12 and rows is 4 | 16)
}

test "a numbered belt's copy is the same draft" (id: BeltId) {
  expect Sketch.of(id.title(), design(id)).draft() == design(id)
}

test "a copy keeps each pack's sign, and a pack that it hasn't got is all forward" {
  starred = Sketch.starting().changed(:pack(0, :star)).changed(:turn(1, :star, :back))
  expect Sketch.of("", starred.changed(:turn(2, :moon, :back)).draft()) == starred
}
