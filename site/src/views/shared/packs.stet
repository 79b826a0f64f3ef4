// Draws the signs that tell one pack of cards from another.
import icons { Icon }
import ../../rules/weaving { Emblem }

table icon_of(emblem: Emblem) -> icons.Drawing {
  :sun  => icons.sun
  :moon => icons.moon
  :star => icons.star
}

pub view PackIcon(emblem: Emblem) {
  <Icon name={icon_of(emblem)} class="pack-icon pack-{emblem.name}"/>
}
