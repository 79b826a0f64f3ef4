// A belt's title, with links to the numbers on either side.
import icons { Icon }
import ../../rules/numbered/catalog { BeltId, Number }
import ../../rules/origin { Origin }
import ../../state/address

pub view BeltTitle(id: Origin) {
  <div class="belt-title">
    <h2>{id.title()}</h2>
    if id is :numbered(numbered) {
      <Neighbor id={numbered} offset={-1} label="Previous belt" icon={icons.chevron_left}/>
      <Neighbor id={numbered} offset={1} label="Next belt" icon={icons.chevron_right}/>
    }
  </div>
}

view Neighbor(id: BeltId, offset: Int, label: Str, icon: icons.Drawing) {
  if Number.of(id.number + offset) is some(number) {
    <a
      class="button ghost icon"
      href={address.link(:numbered(BeltId { ..id, number }))}
      aria-label={label}
      data-tip={label}
    >
      <Icon name={icon}/>
    </a>
  }
}
