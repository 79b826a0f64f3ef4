// Where each belt's marks are saved.
import json
import ../rules/notes { Notes }
import ../rules/origin { Origin }

pub const key_prefix = "marks-"

pub fn key_for(id: Origin) -> Text { "{key_prefix}{id.slug()}" }

// The belts that have anything saved.
pub fn find_belts() -> List<Origin> { Storage.keys(:local).filter_map(key => belt_under(key)) }

// A board only reads its own key, so one that's spelled another way, as in "garter-03", is no
// belt's.
fn belt_under(key: Str) -> Origin? {
  id = try Origin.parse(try key.strip_prefix(key_prefix))
  if key_for(id) == key { id } else { none }
}

pub fn read(id: Origin) -> Notes? { json.try_decode<Notes>(try Storage.get(:local, key_for(id))) }
