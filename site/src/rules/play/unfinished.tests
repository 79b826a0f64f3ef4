import ../../testing/samples { facts_of, notes_of }
import ../notes { Fact, Move, Thread }
import ../numbered/catalog { BeltId }
import ../numbered/pattern { design }

const pin = Fact.top(Move { pack: 0, row: 0 }, :c)

fn belt(slug: Str) -> BeltId { BeltId.parse(slug) else panic("it's a belt") }

fn attempt_at(id: BeltId, marks: [Fact]) -> Attempt {
  Attempt { id: :numbered(id), answer: design(id), saved: notes_of(marks) }
}

fn is_listed(id: BeltId, marks: [Fact]) -> Bool {
  not list_unfinished([attempt_at(id, marks)]).is_empty()
}

test "a belt is unfinished from its first mark until its marks restore it" {
  id = BeltId { kind: each(Kind.all), number: 999 }
  whole = facts_of(design(id))
  expect not is_listed(id, []) and is_listed(id, [pin])
  expect whole.all(fact => is_listed(id, [fact]))
  expect is_listed(id, whole[1..]) and is_listed(id, whole[..whole.size - 1])
  expect not is_listed(id, whole) and not is_listed(id, whole + [pin])

  slip = Fact.turn(Move { pack: 0, row: 0 }, design(id).plan[0][0].opposite())
  expect is_listed(id, whole + [slip])
}

expect not is_listed(belt("bookmark-1"), [:thread(Thread { card: 6, hole: :a }, :red)])

test "the belts go by kind, and then by number" {
  slugs = ["sash-2", "girdle-100", "bookmark-999", "garter-12", "girdle-20", "garter-7"]
  listed = list_unfinished(slugs.map(slug => attempt_at(belt(slug), [pin])))
  expect listed.map(entry => entry.id.slug())
    == ["bookmark-999", "garter-7", "garter-12", "girdle-20", "girdle-100", "sash-2"]
}
