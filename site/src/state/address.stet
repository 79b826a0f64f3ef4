// What the page's address opens, and the links that lead there.
import router
import storage
import ../rules/numbered/catalog { BeltId, first_belt }
import ../rules/origin { Origin }

live last_slug = storage.slot("last-belt", "")

// It's read just once, so that opening a belt in another tab doesn't change the one in this tab.
var belt_from_last_time = Origin.parse(@last_slug.value) else Origin.numbered(first_belt)

pub type Destination = belt(Origin) | workshop | damaged_link

pub live destination = read_address()
pub live is_in_workshop = @destination == :workshop

fn read_address() -> Destination {
  if BeltId.parse(router.query("belt") else "") is some(id) { return :belt(:numbered(id)) }
  if router.query("puzzle") is some(code) {
    return :belt(Origin.of_code(code) else return :damaged_link)
  }

  if router.query("workshop") is not none { return :workshop }
  if was_a_link(router.url) { return :damaged_link }
  :belt(@belt_from_last_time)
}

// The cut or the changed character may be in "puzzle=" itself. One change leaves half of it whole.
fn was_a_link(url: Str) -> Bool {
  url.ends_with("?p") or url.ends_with("?pu") or url.contains("?puz") or url.contains("zle=")
}

task remember_belt {
  restart on @destination

  :belt(id) = copy @destination else return
  @last_slug.set(id.slug())

  // The address always names the belt, so that it can be shared.
  is_named = match id {
    :numbered(number) => router.query("belt") == number.slug()
    :linked(linked) => router.query("puzzle") == linked.code
  }

  if not is_named { router.replace(link(id)) }
}

pub fn link(id: Origin) -> Href {
  match id {
    :numbered(number) => "?belt={number.slug()}"
    :linked(linked) => link_to_code(linked.code)
  }
}

pub fn link_to_code(code: Str) -> Href { "?puzzle={code}" }

pub const workshop_link: Href = "?workshop"
