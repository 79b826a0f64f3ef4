// A puzzle that a player has set, and the code that stands for it in a link. A code has five parts,
// with dots between them: the title in base64, a letter for each pack, for each card and for each
// stitch, and then a checksum of all that. Links are kept for years, so the format mustn't change.
import codec
import crc
import ./belt { Belt, Remains }
import ./puzzle { Puzzle }
import ./weaving { Card, Cell, Dye, Emblem, Loom, Slant, Twist }
import ./workshop/sketch { CardCount, RowCount, Title, are_in_order, is_within_limits }

part proofs/challenge

pub type Challenge { pub readonly title: Title, pub readonly puzzle: Puzzle }
  claim is_within_limits(@puzzle.belt.loom)

// It's given only the worn belt, so it can't carry the answer.
pub fn code_for(title: Title, belt: Belt) -> Text {
  require is_within_limits(belt.loom)
  claim result.size <= 433

  seal(
    codec.base64_url(title),
    spell_packs(belt.loom),
    spell_cards(belt.loom),
    spell_stitches(belt),
  )
}

// There's none if the code is damaged, or its belt breaks the limits or isn't a fair puzzle.
pub fn Challenge.open(code: Str) -> Challenge? {
  (title, belt) = try read_code(code)
  Challenge { title, puzzle: try Puzzle.recover(belt) }
}

// A link that's set opens its own belt under its own title, and its answer is the setter's draft.
pub proof fn a_code_opens_what_was_set(title: Title, puzzle: Puzzle) {
  require is_within_limits(puzzle.belt.loom)

  claim if code_for(title, puzzle.belt) returns code and Challenge.open(code) returns opened {
    opened is some(it)
      and it.title == title
      and it.puzzle.belt == puzzle.belt
      and it.puzzle.answer == puzzle.answer
  }

  a_code_reads_back(title, puzzle.belt)
}

fn seal(title: Str, packs: Str, cards: Str, stitches: Str) -> Text {
  body = "{title}.{packs}.{cards}.{stitches}"
  "{body}.{checksum(body)}"
}

fn unseal(code: Str) -> (Str, Str, Str, Str)? {
  (title, some(after_title)) = code.cut('.') else return none
  (packs, some(after_packs)) = after_title.cut('.') else return none
  (cards, some(after_cards)) = after_packs.cut('.') else return none
  stitches = after_cards.cut('.').0
  if seal(title, packs, cards, stitches) == code { (title, packs, cards, stitches) } else { none }
}

fn checksum(body: Str) -> Text { crc.crc32(0, body).hex(8) }

fn spell_packs(loom: Loom) -> Text { spell(loom.emblems.map(emblem => Int(emblem))) }

fn spell_cards(loom: Loom) -> Text { spell(loom.cards.map(card => number_of_card(card))) }

fn spell_stitches(belt: Belt) -> Text {
  spell(belt.loom.cells().map(cell => number_of_remains(belt.remains(cell))))
}

fn read_code(code: Str) -> (Title, Belt)? {
  claim if result is some((_, belt)) { is_within_limits(belt.loom) }

  (title, packs, cards, stitches) = try unseal(code)
  (try read_title(title), try read_belt(packs, cards, stitches))
}

fn read_title(spelled: Str) -> Title? {
  Title.of(try (try codec.from_base64_exact(spelled, codec.base64_url_safe)).utf8())
}

fn read_belt(packs: Str, cards: Str, stitches: Str) -> Belt? {
  width = try CardCount.of(cards.size)
  rows = try RowCount.of(stitches.size / width)
  if stitches.size != rows * width { return none }
  emblems = (try read_letters(packs, Emblem.all.size)).map(number => Emblem.all[number])
  if not are_in_order(emblems) { return none }
  strung = (try read_letters(cards, emblems.size * twist_choices)).map(number => card_of(number))

  // A pack with no cards has no slants to give its turns away, so no such belt is a puzzle.
  Belt.of(
    Loom(strung, emblems, rows),
    (try read_letters(stitches, dye_choices * slant_choices)).map(number => remains_of(number)),
  )
}

// A card's number has two digits: its pack, and then its twist.
const twist_choices = Twist.all.size

fn number_of_card(card: Card) -> Int { card.pack * twist_choices + Int(card.twist) }

fn card_of(number: Int) -> Card {
  Card { pack: number / twist_choices, twist: Twist.all[number % twist_choices] }
}

// So has a stitch's: its dye, and then its slant. Either may be lost, which is 0.
const dye_choices = Dye.all.size + 1
const slant_choices = Slant.all.size + 1

fn number_of_remains(remains: Remains) -> Int {
  dye = if remains.dye is some(it) { Int(it) + 1 } else { 0 }
  slant = if remains.slant is some(it) { Int(it) + 1 } else { 0 }
  dye * slant_choices + slant
}

fn remains_of(number: Int) -> Remains {
  (dye, slant) = (number / slant_choices, number % slant_choices)
  Remains { dye: Dye.all.get(dye - 1), slant: Slant.all.get(slant - 1) }
}

// Writes 0 as a, 1 as b, and so on.
fn spell(numbers: [Int]) -> Text {
  require numbers.all(number => 0 <= number < 26)
  claim result.size == numbers.size
  claim every at, number in numbers { result[at] == 'a' + number }

  var letters = ""
  for number in numbers { letters.push(u8('a' + number)) }
  letters
}

// Reads them back, if they're all below the limit.
fn read_letters(letters: Str, limit: Int) -> List<Int>? {
  numbers = letters.bytes.map(letter => Int(letter) - 'a')
  if numbers.all(number => 0 <= number < limit) { numbers } else { none }
}
