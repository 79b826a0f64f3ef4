// A puzzle that a player has set, and the code that stands for it in a link. A code has five parts,
// with dots between them: the title in base64, a letter for each pack, for each card and for each
// stitch, and then a checksum of all that. Links are kept for years, so the format mustn't change.
import codec
import crc
import ./belt { Belt, Remains }
import ./puzzle { Puzzle }
import ./sketch { CardCount, RowCount, Title }
import ./weaving { Card, Dye, Emblem, Loom, Slant, Twist }

pub type Challenge {
  pub readonly code: Text,
  pub readonly title: Title,
  pub readonly puzzle: Puzzle,
}

// It's given only the worn belt, so it can't carry the answer.
pub fn code_for(title: Title, belt: Belt) -> Text {
  packs = spell(belt.loom.emblems.map(emblem => Int(emblem)))
  cards = spell(belt.loom.cards.map(card => card.pack * 2 + Int(card.twist)))
  stitches = spell(belt.loom.cells().map(cell => number_of(belt.remains(cell))))
  body = "{codec.base64_url(title)}.{packs}.{cards}.{stitches}"
  "{body}.{checksum(body)}"
}

// There's none if the code is damaged, or its belt breaks the limits or isn't a fair puzzle.
pub fn Challenge.open(code: Str) -> Challenge? {
  (body, some(sum)) = code.cut_last('.') else return none
  if sum != checksum(body) { return none }
  [title, packs, cards, stitches] = body.split('.').list() else return none
  Challenge {
    code,
    title: try Title.of(try (try codec.from_base64_exact(title, codec.base64_url_safe)).utf8()),
    puzzle: try Puzzle.recover(try read_belt(packs, cards, stitches)),
  }
}

fn checksum(body: Str) -> Text { crc.crc32(0, body).hex(8) }

fn read_belt(packs: Str, cards: Str, stitches: Str) -> Belt? {
  width = try CardCount.of(cards.size)
  rows = try RowCount.of(stitches.size / width)
  if stitches.size != rows * width { return none }
  emblems = (try read_letters(packs, 3)).map(number => Emblem.all[number])
  if emblems != Emblem.all.filter(emblem => emblems.has(emblem)) { return none }
  strung = (try read_letters(cards, emblems.size * 2)).map(number => {
    Card { pack: number / 2, twist: Twist.all[number % 2] }
  })

  // A pack with no cards has no slants to give its turns away, so no such belt is a puzzle.
  Belt.of(
    Loom(strung, emblems, rows),
    (try read_letters(stitches, 18)).map(number => remains_of(number)),
  )
}

// There are five dyes and two slants, and either may be lost.
fn number_of(remains: Remains) -> Int {
  dye = if remains.dye is some(it) { Int(it) + 1 } else { 0 }
  slant = if remains.slant is some(it) { Int(it) + 1 } else { 0 }
  dye * 3 + slant
}

fn remains_of(number: Int) -> Remains {
  Remains { dye: Dye.all.get(number / 3 - 1), slant: Slant.all.get(number % 3 - 1) }
}

// Writes 0 as a, 1 as b, and so on.
fn spell(numbers: [Int]) -> Text {
  require numbers.all(number => 0 <= number < 26)

  var letters = ""
  for number in numbers { letters.push(u8('a' + number)) }
  letters
}

// Reads them back, if they're all below the limit.
fn read_letters(letters: Str, limit: Int) -> List<Int>? {
  numbers = letters.bytes.map(letter => Int(letter) - 'a')
  if numbers.all(number => 0 <= number < limit) { numbers } else { none }
}
