import random
import ../testing/samples { random_sketch, worn_puzzle }
import ./weaving { Draft }
import ./workshop/sketch { Sketch }
import ./workshop/wear { Decay, Wear }

fn set(title: Title, draft: Draft, wear: Wear) -> Text {
  code_for(title, worn_puzzle(draft, wear).belt)
}

test "a code opens the belt that was set, and its answer is the draft" {
  set_time_limit(300s)
  var rng = random.new(each(0..40))
  draft = random_sketch(rng.between(4, 12), rng.between(4, 16), edit rng).draft()
  decay = Decay.plan(draft) else return
  for wear in Wear.all {
    belt = decay.worn(wear).belt
    opened = Challenge.open(code_for("Ash", belt)) else panic("it opens")
    expect opened.puzzle.belt == belt and opened.puzzle.answer == draft
  }
}

test "any title comes through a code" (title: Title) {
  belt = Belt.woven_from(Sketch.starting().changed(:row_count(4)).draft())
  expect Challenge.open(code_for(title, belt))?.title == title
}

test "the longest code fits a link, and needs no escaping" {
  sketch = Sketch.starting().changed(:card_count(12)).changed(:row_count(16))
  draft = sketch.changed(:pack(0, :moon)).changed(:pack(1, :star)).draft()
  code = set("🧶".repeat(40), draft, :light)
  expect code.size == 433 and Challenge.open(code) is not none
  expect code.bytes.all(it => it is 'a'..='z' | 'A'..='Z' | '0'..='9' | '-' | '_' | '.')
}

test "a code that's cut short anywhere, or has any character changed, is refused" {
  set_time_limit(120s)
  code = set("Ash é", Sketch.starting().draft(), :heavy)
  expect Challenge.open(code) is not none and Challenge.open(code + "0") is none
  for at in 0..code.size {
    expect Challenge.open(code[..at]) is none
    for byte in 32..127 {
      changed = "{code[..at]}{Char(byte)}{code[at + 1..]}"
      expect changed == code or Challenge.open(changed) is none
    }
  }
}

fn sealed(body: Str) -> Text { "{body}.{checksum(body)}" }

// S cards, all red and all turned forward. e is a red stitch that leans left.
fn red_belt(cards: Int, rows: Int) -> Text { "a.{"a".repeat(cards)}.{"e".repeat(cards * rows)}" }

test "a handmade code opens just if its belt is within the limits" {
  (cards, rows) = (each(0, 3, 4, 12, 13), each(0, 3, 4, 16, 17))
  expect (Challenge.open(sealed("QXNo.{red_belt(cards, rows)}")) is not none)
    == (cards is 4 | 12 and rows is 4 | 16)
}

test "a handmade code is refused for a bad title" {
  expect Challenge.open(sealed("{codec.base64_url("W".repeat(40))}.{red_belt(4, 4)}")) is not none
  title = each(codec.base64_url("W".repeat(41)), "_w", "QR", "Q", "QXNo.")
  expect Challenge.open(sealed("{title}.{red_belt(4, 4)}")) is none
}

test "a handmade code is refused if its belt is malformed, has no answer or needs a guess" {
  expect Challenge.open(sealed(".ac.aaac.eeeeeeeeeeeeeeee")) is not none
  belt = each(
    "ca.aaac.eeeeeeeeeeeeeeee",  // The packs are out of order,
    "aa.aaac.eeeeeeeeeeeeeeee",  // or the same,
    "ad.aaac.eeeeeeeeeeeeeeee",  // or unknown.
    "ac.aaaa.eeeeeeeeeeeeeeee",  // A pack has no cards.
    "a.aaac.eeeeeeeeeeeeeeee",   // A card has no pack.
    ".aaaa.eeeeeeeeeeeeeeee",
    "a.aaaa.eeeeeeeeeeeeeeeee",     // A row is ragged.
    "a.aaaa.eeeeeeeeeeeeeees",      // A stitch is unknown.
    "a.aaaa.eeeeeeeeeeeeeeef",      // A pack comes apart.
    "a.aaaa.eeeeeeeeeeeeeeeeheee",  // A hole is both red and gold.
    "a.aaaa.eeeeeeeeeeeeeeeb",      // A hole's dye is lost.
    "a.aaaa.eeeeeeeeeeeeeeeedddd",  // The last turn could be either.
  )
  expect Challenge.open(sealed(".{belt}")) is none
}

test "whatever is put in a handmade code, it's refused or is the one code for its belt" (
  at: u8,
  text: Text,
  letter: u8,
) {
  body = "QXNo.ac.aaac.eeeeeeeeeeeeeeeeeeee"
  (before, after) = (body[..at % body.size], body[at % body.size + 1..])
  for put in ["{text}", "{Char('a' + letter % 20)}"] {
    code = sealed("{before}{put}{after}")
    opened = Challenge.open(code) else continue
    expect code_for(opened.title, opened.puzzle.belt) == code
  }
}

// If this fails, the links that players have shared no longer open, or setting the same draft no
// longer gives the same link. Put the code back before you touch this one.
test "a link that's been shared stays as it is" {
  draft = Sketch.starting().changed(:pack(7, :star)).changed(:turn(7, :star, :back)).draft()
  shared = "RnLDvGhsaW5n.ac.aaaabbbd."
    + "aaaaaaccqeqqrrfrqqeprfprqqaafaardppppppdqaaaaaaaqqeaacarqqqdfrrb.ba359dd8"
  expect set("Frühling", draft, :heavy) == shared
  opened = Challenge.open(shared) else panic("it opens")
  expect opened.title == "Frühling" and opened.puzzle.answer == draft
}
