// Says what each kind of stitch on the board means.
import ../../rules/belt { Remains }
import ./stitches { Mend, Remnant }

const whole = Remains { dye: :red, slant: :left }
const faded = Remains { ..whole, dye: none }
const frayed = Remains { ..whole, slant: none }

pub view Legend() {
  <ul class="legend panel" aria-label="Kinds of stitch">
    <Entry name="Whole" meaning="color and slant"><Remnant remains={whole}/></Entry>
    <Entry name="Faded" meaning="slant only"><Remnant remains={faded}/></Entry>
    <Entry name="Frayed" meaning="color only"><Remnant remains={frayed}/></Entry>
    <Entry name="Mended" meaning="by your draft"><Mend remains={whole}/></Entry>
  </ul>
}

view Entry(name: Str, meaning: Str, children: view()) {
  <li>
    <svg viewBox="-15 -15 30 30" aria-hidden="true">children()</svg>
    <div><b>{name}</b><small>{meaning}</small></div>
  </li>
}
