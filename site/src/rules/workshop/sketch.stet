// The draft that a player is designing in the workshop.
import json { Json }
import unicode
import ../notes { Thread }
import ../weaving { Card, Draft, Dye, Emblem, Hole, Loom, Turn, Twist }

pub type CardCount = Int where 4 <= it <= 12
pub type RowCount = Int where 4 <= it <= 16

pub const max_title_length = 40
pub type Title = Text where it.char_count() <= max_title_length

pub fn shown_title(title: Str) -> Text {
  trimmed = unicode.trim(title)
  if trimmed.is_empty() { "Untitled" } else { trimmed }
}

pub data Tablet is Json { dyes: [Dye; 4], twist: Twist, emblem: Emblem }

// Unlike a Draft, it has a turn for all three packs in every row, so that the turns of a pack with
// no cards can wait for its next one.
pub type Sketch {
  pub readonly title: Title,
  pub readonly cards: List<Tablet>,
  pub readonly rows: List<[Turn; 3]>,
}
  claim 4 <= @cards.size <= 12 and 4 <= @rows.size <= 16

pub Sketch is Json

pub fn Sketch.starting() -> Sketch {
  cards = List.filled_by(8, at => {
    var dyes = [Dye.white; 4]
    dyes[min(at, 7 - at)] = :red
    Tablet { dyes, twist: if at < 4 { :s } else { :z }, emblem: :sun }
  })

  Sketch { title: "", cards, rows: List.filled(8, [Turn.forward; 3]) }
}

pub fn is_within_limits(loom: Loom) -> Bool {
  4 <= loom.cards.size <= 12 and 4 <= loom.row_count <= 16 and are_in_order(loom.emblems)
}

pub fn are_in_order(emblems: [Emblem]) -> Bool {
  emblems is [:sun]
    | [:moon]
    | [:star]
    | [:sun, :moon]
    | [:sun, :star]
    | [:moon, :star]
    | [:sun, :moon, :star]
}

// A copy of a draft. The packs that it hasn't got are all forward.
pub fn Sketch.of(take title: Title, draft: Draft) -> Sketch {
  require is_within_limits(draft.loom)

  loom = draft.loom
  cards = List.filled_by(loom.cards.size, at => {
    card = loom.cards[at]
    Tablet { dyes: draft.threading[at], twist: card.twist, emblem: loom.emblems[card.pack] }
  })

  rows = List.filled_by(loom.row_count, row => {
    [turn_of(draft, :sun, row), turn_of(draft, :moon, row), turn_of(draft, :star, row)]
  })

  Sketch { title, cards, rows }
}

fn turn_of(draft: Draft, emblem: Emblem, row: Size) -> Turn {
  if draft.loom.emblems.find(emblem) is some(pack) { draft.plan[pack][row] } else { :forward }
}

pub fn Sketch.draft(self) -> Draft {
  claim is_within_limits(result.loom) and result.loom.uses_every_pack()
  claim result.loom.cards.size == @cards.size and result.loom.row_count == @rows.size

  // Each card is as it was chosen, and turns as the pack with its sign does.
  claim every at, card in result.loom.cards {
    result.threading[at] == @cards[at].dyes
      and card.twist == @cards[at].twist
      and result.loom.emblems[card.pack] == @cards[at].emblem
  }

  claim every pack, emblem in result.loom.emblems {
    every row, turns in @rows { result.plan[pack][row] == turns[Int(emblem)] }
  }

  // The packs are those that have cards, from sun to star.
  claim every emblem: Emblem {
    result.loom.emblems.has(emblem) == any card in @cards { card.emblem == emblem }
  }

  emblems = Emblem.all.filter(emblem => @cards.any(card => card.emblem == emblem))
  cards = @cards.map(card => {
    Card { pack: emblems.find(card.emblem) else panic("its pack has a card"), twist: card.twist }
  })

  plan = emblems.map(emblem => @rows.map(turns => turns[Int(emblem)]))
  Draft(Loom(cards, emblems, @rows.size), @cards.map(card => card.dyes), plan)
}

pub type Change =
  | title(Title)
  | dye(Thread, Dye)
  | twist(card: Size, twist: Twist)
  | pack(card: Size, emblem: Emblem)
  | turn(row: Size, emblem: Emblem, turn: Turn)
  | card_count(CardCount)
  | row_count(RowCount)

pub fn Sketch.changed(take self, change: Change) -> Sketch {
  spec before = old self
  claim result.title == if change is :title(title) { title } else { before.title }
  claim result.cards.size == if change is :card_count(count) { count } else { before.cards.size }
  claim result.rows.size == if change is :row_count(count) { count } else { before.rows.size }

  // All that the change doesn't name is as it was, even the turns of a pack that has no cards. A
  // new card or row copies the last.
  claim every at, card in result.cards {
    was = before.cards[min(at, before.cards.size - 1)]
    card.twist == (if change is :twist(named, twist) and named == at { twist } else { was.twist })
      and card.emblem
        == (if change is :pack(named, emblem) and named == at { emblem } else { was.emblem })
      and every hole: Hole {
        card.dyes[Int(hole)]
          == if change is :dye(thread, dye) and thread == Thread { card: at, hole } {
            dye
          } else {
            was.dyes[Int(hole)]
          }
      }
  }

  claim every row, turns in result.rows {
    every emblem: Emblem {
      turns[Int(emblem)]
        == if change is :turn(at, named, turn) and at == row and named == emblem {
          turn
        } else {
          before.rows[min(row, before.rows.size - 1)][Int(emblem)]
        }
    }
  }

  match change {
    :title(title) => @title = title
    :dye(thread, dye) => @cards[thread.card].dyes[Int(thread.hole)] = dye
    :twist(card, twist) => @cards[card].twist = twist
    :pack(card, emblem) => @cards[card].emblem = emblem
    :turn(row, emblem, turn) => @rows[row][Int(emblem)] = turn
    :card_count(count) => @cards = resized(@cards, count)
    :row_count(count) => @rows = resized(@rows, count)
  }

  self
}

// Items come and go at the end, and a new one copies the last.
fn resized<T: Copy>(items: [T], count: Size) -> List<T> {
  require items.size > 0

  List.filled_by(count, at => items[min(at, items.size - 1)])
}
