// Draws stitches. A single one is centered on the origin.
import ../../rules/band { lengthen }
import ../../rules/belt { Remains }
import ../../rules/weaving { Draft, Dye }
import ./yarn { Layer, lay_out, outline, path_of, pitch }

// The outlines that the views below refer to. The page draws this once.
pub view StitchOutlines() {
  <svg class="outlines" aria-hidden="true">
    <defs>
      <path id="leaf" d="M0 0{outline(:body, 0.0)}"/>
      <g id="yarn">
        for layer in Layer.all {
          <path class="layer-{layer.name}" d="M0 0{outline(layer, 0.0)}"/>
        }
      </g>
      <g id="tuft">
        <circle r="5.4"/>
        <path
          d="M1-8.6Q-2 0 1 8M-8.4 1Q0-3 8 1M-6-5.6Q2-2 5 6.6M-6.4 5Q2 3 6.2-5.8M-3-7Q-3 2 4 6.4M4-6.6Q2 2-2.6 8M-7.4-2.6Q0 3 7.6 3.6M-4.4 6Q-3-2 7.8-2.4"
          fill="none"
          stroke-width="0.9"
          stroke-linecap="round"
        />
      </g>
    </defs>
  </svg>
}

// What's left of a stitch, which may be all of it, or nothing.
pub view Remnant(remains: Remains) {
  match (remains.dye, remains.slant) {
    (some(color), some(lean)) => <use href="#yarn" class="yarn dye-{color.name} lean-{lean.name}"/>
    (none, some(lean)) => <use href="#leaf" class="faded lean-{lean.name}"/>
    (some(color), none) => <use href="#tuft" class="frayed dye-{color.name}"/>
    (none, none) => {}
  }
}

// As much of a stitch as the player's marks give. It's thin, so that it's never taken for evidence.
pub view Mend(remains: Remains) {
  match (remains.dye, remains.slant) {
    (some(color), some(lean)) => <ellipse
      rx="12"
      ry="3"
      class="mend dye-{color.name} lean-{lean.name}"
    />
    (none, some(lean)) => <path d="M-8 0H8" class="chalk lean-{lean.name}"/>
    (some(color), none) => <circle r="2.4" class="mend dye-{color.name}"/>
    (none, none) => {}
  }
}

// A length of new band, by itself.
pub view Cloth(band: Draft, first: Size, length: Size) {
  height = band.loom.cards.size * pitch

  <svg class="cloth" viewBox="{first * pitch} -4 {length * pitch} {height + 8}" aria-hidden="true">
    <WovenRows band={band} first={first} end={first + length}/>
  </svg>
}

const sample_rows = 48

// A piece of the band that a draft would weave.
pub view Sample(draft: Draft) {
  live band = lengthen(draft, sample_rows.ceil_div(2 * draft.loom.row_count))

  <Cloth band={@band} first={0} length={sample_rows}/>
}

pub view WovenRows(band: Draft, first: Size, end: Size) {
  laid = lay_out(band, first, end)

  for dye in Dye.all {
    of_dye = laid.filter(stitch => stitch.dye == dye)
    <g class="yarn dye-{dye.name}">
      for layer in Layer.all {
        <path class="layer-{layer.name}" d={path_of(of_dye, layer)}/>
      }
    </g>
  }
}
