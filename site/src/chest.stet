// Which belt is open, and which are unfinished or have been restored.
import json { Json }
import router
import storage
import ./catalog { BeltId, Kind, first_belt, last_number }
import ./game { marks_prefix }
import ./notes { Notes }
import ./pattern { design }
import ./unfinished { Attempt, Unfinished, list_unfinished }

data Chest is Json { slugs: List<Text> = [] }

live chest = storage.slot("chest", Chest {})
live last_slug = storage.slot("last-belt", "")

// It's read just once, so that opening a belt in another tab doesn't change the one in this tab.
var belt_from_last_time = BeltId.parse(@last_slug.value) else first_belt

pub const workshop_link: Href = "?workshop"

pub live is_in_workshop = router.query("workshop") is not none

pub live open_belt: BeltId? = if @is_in_workshop {
  none
} else {
  BeltId.parse(router.query("belt") else "") else @belt_from_last_time
}

pub live restored = @chest.value.slugs.filter_map(slug => BeltId.parse(slug))

task remember_belt {
  restart on @open_belt

  id = copy @open_belt else return
  @last_slug.set(id.slug())

  // The address always names the belt, so that it can be shared.
  if router.query("belt") != id.slug() { router.replace(link(id)) }
}

pub fn keep(id: BeltId) {
  slug = id.slug()
  @chest.change(it => if not it.slugs.has(slug) { it.slugs.push(slug) })
}

// This reads the saved marks themselves, so there's no list that could fall out of step with them.
pub fn find_unfinished() -> List<Unfinished> {
  list_unfinished(Storage.keys(:local).filter_map(key => attempt_under(key)))
}

// Marks that can't be read leave the board blank, so they aren't an attempt.
fn attempt_under(key: Str) -> Attempt? {
  slug = try key.strip_prefix(marks_prefix)
  id = try BeltId.parse(slug)
  if id.slug() != slug { return none }
  saved = try json.try_decode<Notes>(try Storage.get(:local, key))
  Attempt { id, answer: design(id), saved }
}

// The lowest number of this kind that's still to be restored.
pub fn next_of(kind: Kind) -> BeltId {
  for number in 1..=last_number {
    if not @restored.has(BeltId { kind, number }) { return BeltId { kind, number } }
  }

  BeltId { kind, number: 1 }
}

pub fn link(id: BeltId) -> Href { "?belt={id.slug()}" }
