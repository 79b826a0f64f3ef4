// The marks that tell one pack of cards from another.
import icons { Icon }

table PackMark | icon: icons.Drawing {
  sun          | icons.sun
  moon         | icons.moon
  star         | icons.star
}

pub fn pack_name(pack: Size) -> Str { PackMark.all[pack].name }

pub view PackIcon(pack: Size) {
  <Icon name={PackMark.all[pack].icon} class="pack-icon pack-{pack_name(pack)}"/>
}
