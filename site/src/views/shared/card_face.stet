// A square card, standing on a corner so that one hole is plainly on top.
import ../../rules/weaving { Dye, Hole }
import ./dye_shape { shape_of }

const hole_centers = [(0, -31), (-31, 0), (0, 31), (31, 0)]

// `quarters` is how far the card has turned from having A on top. It isn't kept below four, so
// that the card is seen to turn the short way round.
pub view CardFace(dyes: [Dye?], quarters: Int, shows_shapes: Bool = false, ...svg) {
  <svg class="card-face" viewBox="-60 -60 120 120" ...>
    <g class="turning" style.rotate="{quarters * 90}deg">
      <rect x="-42" y="-42" width="84" height="84" rx="9" transform="rotate(45)"/>
      for hole in Hole.all {
        (x, y) = hole_centers[Int(hole)]
        <g
          class="eye dye-{dyes[Int(hole)]?.name else "none"}"
          class.uppermost={quarters.floor_mod(4) == Int(hole)}
          transform="translate({x} {y})"
        >
          <circle r={if shows_shapes { 18.0 } else { 12.5 }}/>
          <g class="turning" style.rotate="{quarters * -90}deg">
            if shows_shapes and dyes[Int(hole)] is some(dye) {
              <text y="-7">{hole.letter}</text>
              <path d={shape_of(dye)} transform="translate(0 8)"/>
            } else {
              <text>{hole.letter}</text>
            }
          </g>
        </g>
      }
    </g>
  </svg>
}
