// Draws stitches. Each is centered on the origin, in a cell that's 20 units square.
import ./weaving { Dye, Slant }

// The shapes that the views below refer to. The page draws this once.
pub view StitchShapes() {
  <svg class="shapes" aria-hidden="true">
    <defs>
      <path id="leaf" d="M-16 0C-10-9.4 10-9.4 16 0C10 9.4-10 9.4-16 0Z"/>
      <g id="yarn">
        <use href="#leaf"/>
        <path d="M-16 0C-10 9.4 10 9.4 16 0C9 5-9 5-16 0Z" fill="#000" opacity="0.2"/>
        <path
          d="M-11-1C-6-4.6 2-5.2 8-3.6M-8 1.4C-2-1.4 5-2 11-.8"
          fill="none"
          stroke="#fff"
          stroke-width="0.7"
          stroke-linecap="round"
          opacity="0.35"
        />
      </g>
      <g id="tuft">
        <circle r="6.2"/>
        <path
          d="M0-8.6V8.6M-8.6 0H8.6M-6-6 6 6M-6 6 6-6M-3-7.2 3 7.2M3-7.2-3 7.2M-7.2-3 7.2 3M-7.2 3 7.2-3"
          stroke-width="1.1"
          stroke-linecap="round"
        />
      </g>
    </defs>
  </svg>
}

// What's left of a stitch, which may be all of it, or nothing.
pub view Remnant(dye: Dye?, slant: Slant?) {
  match (dye, slant) {
    (some(color), some(lean)) => <use href="#yarn" class="yarn dye-{color.name} lean-{lean.name}"/>
    (none, some(lean)) => <use href="#leaf" class="faded lean-{lean.name}"/>
    (some(color), none) => <use href="#tuft" class="frayed dye-{color.name}"/>
    (none, none) => {}
  }
}

pub fn describe_remnant(dye: Dye?, slant: Slant?) -> Text {
  match (dye, slant) {
    (some(color), some(lean)) => "{color.label}, leaning {lean.name}"
    (none, some(lean)) => "faded, leaning {lean.name}"
    (some(color), none) => "{color.label}, frayed"
    (none, none) => "lost"
  }
}
