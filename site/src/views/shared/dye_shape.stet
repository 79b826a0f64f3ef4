// Shapes that name the dyes, for anyone who can't tell the colors apart.
import ../../rules/weaving { Dye }
import ../../state/shapes_switch

pub table shape_of(dye: Dye) -> Str {
  :red   => "M0-4.4A4.4 4.4 0 0 0 0 4.4A4.4 4.4 0 0 0 0-4.4"
  :gold  => "M0-5 5 4H-5Z"
  :blue  => "M-4-4H4V4H-4Z"
  :green => "M-1.5-5H1.5V-1.5H5V1.5H1.5V5H-1.5V1.5H-5V-1.5H-1.5Z"
  :white => "M-5-1.4H5V1.4H-5Z"
}

// It's drawn in the middle of the nearest positioned element.
pub view DyeShape(dye: Dye?, is_mend: Bool = false) {
  if shapes_switch.is_on and dye is some(shown) {
    <svg
      class="shape dye-{shown.name}"
      class.of-mend={is_mend}
      viewBox="-5 -5 10 10"
      aria-hidden="true"
    >
      <path d={shape_of(shown)}/>
    </svg>
  }
}
