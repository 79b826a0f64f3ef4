// Draws stitches. Each is centered on the origin, in a cell that's 20 units square.
import ./weaving { Cell, Draft, Dye, Slant }

// The shapes that the views below refer to. The page draws this once.
pub view StitchShapes() {
  <svg class="shapes" aria-hidden="true">
    <defs>
      <path id="leaf" d="M-16.5 0C-12-9.9 12-9.9 16.5 0C12 9.9-12 9.9-16.5 0Z"/>
      <g id="yarn">
        <use href="#leaf"/>
        <path d="M-16.5 0C-12 9.9 12 9.9 16.5 0C10 6-10 6-16.5 0Z" fill="#000" opacity="0.2"/>
        <path
          d="M-11-1C-6-4.6 2-5.2 8-3.6M-8 1.4C-2-1.4 5-2 11-.8"
          fill="none"
          stroke="#fff"
          stroke-width="0.7"
          stroke-linecap="round"
          opacity="0.35"
        />
      </g>
      <g id="tuft">
        <circle r="5.4"/>
        <path
          d="M1-8.6Q-2 0 1 8M-8.4 1Q0-3 8 1M-6-5.6Q2-2 5 6.6M-6.4 5Q2 3 6.2-5.8M-3-7Q-3 2 4 6.4M4-6.6Q2 2-2.6 8M-7.4-2.6Q0 3 7.6 3.6M-4.4 6Q-3-2 7.8-2.4"
          fill="none"
          stroke-width="0.9"
          stroke-linecap="round"
        />
      </g>
    </defs>
  </svg>
}

// What's left of a stitch, which may be all of it, or nothing.
pub view Remnant(dye: Dye?, slant: Slant?) {
  match (dye, slant) {
    (some(color), some(lean)) => <use href="#yarn" class="yarn dye-{color.name} lean-{lean.name}"/>
    (none, some(lean)) => <use href="#leaf" class="faded lean-{lean.name}"/>
    (some(color), none) => <use href="#tuft" class="frayed dye-{color.name}"/>
    (none, none) => {}
  }
}

// One row of a new band, in its place below the band's top left corner.
pub view WovenRow(draft: Draft, row: Size) {
  <g class="woven-row">
    for card in 0..draft.loom.cards.size {
      stitch = draft.stitch(Cell { row, card })
      <g transform="translate({card * 20 + 10} {row * 20 + 10})">
        <Remnant dye={stitch.dye} slant={stitch.slant}/>
      </g>
    }
  </g>
}

// As much of a stitch as the player's marks give. It's thin, so that it's never taken for evidence.
pub view Mend(dye: Dye?, slant: Slant?) {
  match (dye, slant) {
    (some(color), some(lean)) => <ellipse
      rx="12"
      ry="3"
      class="mend dye-{color.name} lean-{lean.name}"
    />
    (none, some(lean)) => <path d="M-8 0H8" class="chalk lean-{lean.name}"/>
    (some(color), none) => <circle r="2.4" class="mend dye-{color.name}"/>
    (none, none) => {}
  }
}

pub fn describe_remnant(dye: Dye?, slant: Slant?) -> Text {
  match (dye, slant) {
    (some(color), some(lean)) => "{color.label}, leaning {lean.name}"
    (none, some(lean)) => "faded, leaning {lean.name}"
    (some(color), none) => "{color.label}, frayed"
    (none, none) => "lost"
  }
}
