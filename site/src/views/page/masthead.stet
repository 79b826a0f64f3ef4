// The top of the page, where a belt is chosen.
import icons { Icon }
import ../../rules/numbered/catalog { Kind }
import ../../rules/origin { Origin }
import ../../state/address
import ../../state/chest
import ../shared/card_face { CardFace }
import ./chest_dialog { ChestDialog }
import ./help { HelpDialog }

// The address stays as it is if the open belt or the workshop is chosen again, so the handlers say
// so.
pub view Masthead(on.resume, on.workshop) {
  var shows_help = false
  var shows_chest = false

  <header class="masthead">
    <CardFace dyes={[:red, :gold, :blue, :white]} quarters={0} aria-hidden="true"/>
    <h1>"The Card Weaver’s Draft"</h1>
    <nav aria-label="Kinds of belt, from easiest to hardest">
      for kind in Kind.all {
        open = open_belt_of(kind)
        <a
          href={if open is some(id) { address.link(id) } else { chest.link_to_next(kind) }}
          aria-current={if open is not none { "page" }}
          data-tip="{kind.cards} cards, {kind.packs.with_noun("pack", "packs")}, {kind.rows} rows"
        >
          {kind.label}
        </a>
      }
    </nav>
    <a
      class="button ghost workshop"
      href={address.workshop_link}
      aria-current={if address.is_in_workshop { "page" }}
      on.click={on.workshop()}
    >
      <Icon name={icons.pencil_ruler}/>"Workshop"
    </a>
    <button class="ghost" on.click={@shows_help = true}>
      <Icon name={icons.book_open}/><span class="word">"How to play"</span>
    </button>
    <button class="ghost" on.click={@shows_chest = true}>
      <Icon name={icons.archive}/><span class="word">"Chest"</span>
    </button>
  </header>
  if @shows_help { <HelpDialog on.close={@shows_help = false}/> }
  if @shows_chest {
    <ChestDialog on.close={@shows_chest = false} on.resume={on.resume()}/>
  }
}

fn open_belt_of(kind: Kind) -> Origin? {
  if address.destination is :belt(:numbered(id)) and id.kind == kind { :numbered(id) } else { none }
}
