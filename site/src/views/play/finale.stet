// The reward for a restored belt: its band, and what to do next.
import ../../rules/numbered/catalog { Kind }
import ../../rules/origin { Origin }
import ../../rules/weaving { Draft }
import ../../rules/workshop/sketch { Sketch }
import ../../state/chest
import ../../state/my_draft
import ../band/band_screen { BandScreen }

pub view Finale(id: Origin, draft: Draft, on.back) {
  <BandScreen
    heading="{id.title()}, restored"
    draft={draft}
    way_back="Back to the belt"
    on.back={on.back()}
  >
    if id is :numbered(belt) {
      <a class="button" href={chest.link_to_next(belt.kind)}>"Another {belt.kind.name}"</a>
      if Kind.all.get(Int(belt.kind) + 1) is some(harder) {
        <a class="button" href={chest.link_to_next(harder)}>"Try a {harder.name}"</a>
      }
    }
    <button on.click={my_draft.take_up(Sketch.of(id.title(), draft))}>
      "Open in the workshop"
    </button>
  </BandScreen>
}
