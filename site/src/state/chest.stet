// What the address opens, and which belts are unfinished or have been restored.
import json { Json }
import locale
import router
import storage
import ../rules/notes { Notes }
import ../rules/numbered/catalog { BeltId, Kind, first_belt, last_number }
import ../rules/origin { Origin }
import ../rules/play/unfinished { Attempt, Unfinished, list_unfinished }
import ./game { marks_prefix }

data Chest is Json { slugs: List<Text> = [] }

live chest = storage.slot("chest", Chest {})
live last_slug = storage.slot("last-belt", "")

// It's read just once, so that opening a belt in another tab doesn't change the one in this tab.
var belt_from_last_time = Origin.parse(@last_slug.value) else Origin.numbered(first_belt)

pub type Destination = belt(Origin) | workshop | damaged_link

pub live destination = read_address()
pub live is_in_workshop = @destination == :workshop

fn read_address() -> Destination {
  if BeltId.parse(router.query("belt") else "") is some(id) { return :belt(:numbered(id)) }
  if router.query("puzzle") is some(code) {
    return :belt(Origin.of_code(code) else return :damaged_link)
  }

  if router.query("workshop") is not none { return :workshop }
  if was_a_link(router.url) { return :damaged_link }
  :belt(@belt_from_last_time)
}

// The cut or the changed character may be in "puzzle=" itself. One change leaves half of it whole.
fn was_a_link(url: Str) -> Bool {
  url.ends_with("?p") or url.ends_with("?pu") or url.contains("?puz") or url.contains("zle=")
}

task remember_belt {
  restart on @destination

  :belt(id) = copy @destination else return
  @last_slug.set(id.slug())

  // The address always names the belt, so that it can be shared.
  is_named = match id {
    :numbered(number) => router.query("belt") == number.slug()
    :linked(linked) => router.query("puzzle") == linked.code
  }

  if not is_named { router.replace(link(id)) }
}

pub fn keep(id: Origin) {
  slug = id.slug()
  @chest.change(it => if not it.slugs.has(slug) { it.slugs.push(slug) })
}

live restored_slugs = Set.of(@chest.value.slugs)

pub fn is_restored(id: Origin) -> Bool { @restored_slugs.has(id.slug()) }

// Each link has to be solved, so only the open chest asks for this.
pub fn find_restored() -> List<Origin> { @chest.value.slugs.filter_map(slug => Origin.parse(slug)) }

// This reads the saved marks themselves, so there's no list that could fall out of step with them.
pub fn find_unfinished() -> List<Unfinished> {
  var ids = Storage.keys(:local).filter_map(key => belt_under(key))
  locale.sort_by(edit ids, id => id.title())
  list_unfinished(ids.filter_map(id => attempt_at(id)))
}

fn belt_under(key: Str) -> Origin? {
  slug = try key.strip_prefix(marks_prefix)
  id = try Origin.parse(slug)
  if id.slug() == slug { id } else { none }
}

// Marks that can't be read leave the board blank, so they aren't an attempt.
fn attempt_at(id: Origin) -> Attempt? {
  saved = try json.try_decode<Notes>(try Storage.get(:local, "{marks_prefix}{id.slug()}"))
  Attempt { id, answer: id.answer(), saved }
}

// It leads to the lowest number of this kind that's still to be restored.
pub fn link_to_next(kind: Kind) -> Href {
  for number in 1..=last_number {
    id = Origin.numbered(BeltId { kind, number })
    if not is_restored(id) { return link(id) }
  }

  link(:numbered(BeltId { kind, number: 1 }))
}

pub fn link(id: Origin) -> Href {
  match id {
    :numbered(number) => "?belt={number.slug()}"
    :linked(linked) => link_to_code(linked.code)
  }
}

pub fn link_to_code(code: Str) -> Href { "?puzzle={code}" }

pub const workshop_link: Href = "?workshop"
