// The belts that there are to restore. A belt's kind and number decide all the rest.
import random { Rng }

// `tears` is how many whole rows are lost. `hidden` is the percentage of moves that may lose all
// their slants, and `rot` the percentage of stitches that its patches may reach.
pub table Kind | label: Str | cards: Size | packs: Size | rows: Size | tears: Size | hidden: Int
    | rot: Int {
  bookmark | "Bookmark" | 6  | 1 | 8  | 1 | 0  | 40
  garter   | "Garter"   | 8  | 2 | 12 | 2 | 10 | 40
  girdle   | "Girdle"   | 10 | 2 | 14 | 2 | 25 | 60
  sash     | "Sash"     | 12 | 3 | 16 | 2 | 40 | 85
}

pub const last_number = 999
pub type Number = Int where 1 <= it <= last_number

pub data BeltId { kind: Kind, number: Number }

pub const first_belt = BeltId { kind: :bookmark, number: 1 }

// How a belt is named in an address and in storage, as in "sash-12".
pub fn BeltId.slug(self) -> Text { "{@kind.name}-{@number}" }

pub fn BeltId.parse(slug: Str) -> BeltId? {
  (name, digits) = slug.cut('-')
  BeltId { kind: try Kind.from_name(name), number: try Number.of(try (try digits).to_int()) }
}

pub fn BeltId.title(self) -> Text { "{@kind.label} no. {@number}" }

// The pattern and the wear draw from different streams, so that changing one leaves the other
// alone.
pub type Purpose = pattern | wear

pub fn BeltId.rng(self, purpose: Purpose) -> Rng {
  random.stream(Int(@kind) * (last_number + 1) + @number, Int(purpose))
}
