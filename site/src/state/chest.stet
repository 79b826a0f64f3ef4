// Which belts have been restored, and which are unfinished.
import json { Json }
import locale
import storage
import ../rules/numbered/catalog { BeltId, Kind, last_number }
import ../rules/origin { Origin }
import ../rules/play/unfinished { Attempt, Unfinished, list_unfinished }
import ./address
import ./saved_marks

data Chest is Json { slugs: List<Text> = [] }

live chest = storage.slot("chest", Chest {})
live restored_slugs = Set.of(@chest.value.slugs)

pub fn keep(id: Origin) {
  slug = id.slug()
  @chest.change(it => if not it.slugs.has(slug) { it.slugs.push(slug) })
}

pub fn is_restored(id: Origin) -> Bool { @restored_slugs.has(id.slug()) }

// Each link has to be solved, so only the open chest asks for this.
pub fn find_restored() -> List<Origin> { @chest.value.slugs.filter_map(slug => Origin.parse(slug)) }

// This reads the saved marks themselves, so there's no list that could fall out of step with them.
pub fn find_unfinished() -> List<Unfinished> {
  var ids = saved_marks.find_belts()
  locale.sort_by(edit ids, id => id.title())
  list_unfinished(ids.filter_map(id => attempt_at(id)))
}

// Marks that can't be read leave the board blank, so they aren't an attempt.
fn attempt_at(id: Origin) -> Attempt? {
  saved = try saved_marks.read(id)
  Attempt { id, answer: id.answer(), saved }
}

// It leads to the lowest number of this kind that's still to be restored.
pub fn link_to_next(kind: Kind) -> Href {
  for number in 1..=last_number {
    id = Origin.numbered(BeltId { kind, number })
    if not is_restored(id) { return address.link(id) }
  }

  address.link(:numbered(BeltId { kind, number: 1 }))
}
