// Which belt is meant: one of the numbered ones, or one that a player has set.
import ./challenge { Challenge }
import ./numbered/aging { unearth }
import ./numbered/catalog { BeltId }
import ./numbered/pattern { design }
import ./puzzle { Puzzle }
import ./weaving { Draft }
import ./workshop/sketch { Title, shown_title }

// Only this file makes one, and only from a code that opens.
pub type Link { pub readonly code: Text, title: Title }

pub type Origin = numbered(BeltId) | linked(Link)

const link_prefix = "puzzle-"

pub fn Origin.of_code(code: Str) -> Origin? {
  :linked(Link { code, title: (try Challenge.open(code)).title })
}

// How a belt is named in storage. A link's has its whole code, so each link has its own marks, and
// the chest needs nothing else to open it.
pub fn Origin.slug(self) -> Text {
  match self {
    :numbered(id) => id.slug()
    :linked(link) => "{link_prefix}{link.code}"
  }
}

pub fn Origin.parse(slug: Str) -> Origin? {
  if slug.strip_prefix(link_prefix) is some(code) { return Origin.of_code(code) }
  :numbered(try BeltId.parse(slug))
}

pub fn Origin.title(self) -> Text {
  match self {
    :numbered(id) => id.title()
    :linked(link) => shown_title(link.title)
  }
}

pub fn Origin.puzzle(self) -> Puzzle {
  match self {
    :numbered(id) => unearth(id)
    :linked(link) => (Challenge.open(link.code) else panic("it opened before")).puzzle
  }
}

// This spares a numbered belt its wear, which is slow.
pub fn Origin.answer(self) -> Draft {
  if self is :numbered(id) { design(id) } else { @puzzle().answer }
}
