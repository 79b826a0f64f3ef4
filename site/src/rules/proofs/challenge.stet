part of challenge

proof fn cuts_after(text: Str, part: Str) {
  require not part.has('.') and part.size < text.size
  require text.bytes[..part.size] == part.bytes and text[part.size] == '.'

  claim text.cut('.').0 == part
  claim text.cut('.').1 is some(rest) and rest.bytes == text.bytes[part.size + 1..]
}

proof fn parts_read_back(title: Str, packs: Str, cards: Str, stitches: Str) {
  require not title.has('.') and not packs.has('.') and not cards.has('.') and not stitches.has('.')

  claim if seal(title, packs, cards, stitches) returns code and unseal(code) returns parts {
    parts == some((title, packs, cards, stitches))
  }

  if seal(title, packs, cards, stitches) returns code {
    spec one = title.size + 1
    spec two = one + packs.size + 1
    spec three = two + cards.size + 1
    cuts_after(code, title)
    cuts_after(code[one..], packs)
    cuts_after(code[two..], cards)
    cuts_after(code[three..], stitches)
  }
}

proof fn a_belt_reads_back(belt: Belt) {
  require is_within_limits(belt.loom)

  claim if spell_packs(belt.loom) returns packs
      and spell_cards(belt.loom) returns cards
      and spell_stitches(belt) returns stitches
      and read_belt(packs, cards, stitches) returns found {
    found == some(belt)
  }

  if spell_packs(belt.loom) returns packs
      and spell_cards(belt.loom) returns cards
      and spell_stitches(belt) returns stitches
      and read_belt(packs, cards, stitches) returns some(found) {
    prove found.loom == belt.loom
    prove every at, cell in belt.loom.cells() { found.remains(cell) == belt.remains(cell) }
    prove every cell: Cell { found.remains(cell) == belt.remains(cell) } by {
      if belt.loom.has(cell) {
        prove belt.loom.cells()[cell.row * belt.loom.cards.size + cell.card] == cell
      }
    }

    prove every cell: Cell { found.dyes.get(cell) == belt.dyes.get(cell) }
    prove every cell: Cell { found.slants.get(cell) == belt.slants.get(cell) }
  }
}

proof fn a_title_reads_back(title: Title) {
  claim if codec.base64_url(title) returns spelled and read_title(spelled) returns found {
    not spelled.has('.') and found == some(title)
  }
}

proof fn a_code_reads_back(title: Title, belt: Belt) {
  require is_within_limits(belt.loom)

  claim if code_for(title, belt) returns code and read_code(code) returns found {
    found is some((its_title, its_belt)) and its_title == title and its_belt == belt
  }

  a_title_reads_back(title)
  a_belt_reads_back(belt)
  if spell_packs(belt.loom) returns packs
      and spell_cards(belt.loom) returns cards
      and spell_stitches(belt) returns stitches
      and codec.base64_url(title) returns spelled {
    parts_read_back(spelled, packs, cards, stitches)
  }
}
