// Says what each kind of stitch on the board means.
import ./stitches { Mend, Remnant }

pub view Legend() {
  <ul class="legend panel" aria-label="Kinds of stitch">
    <Entry name="Whole" meaning="color and slant"><Remnant dye={:red} slant={:left}/></Entry>
    <Entry name="Faded" meaning="slant only"><Remnant dye={none} slant={:left}/></Entry>
    <Entry name="Frayed" meaning="color only"><Remnant dye={:red} slant={none}/></Entry>
    <Entry name="Mended" meaning="by your draft"><Mend dye={:red} slant={:left}/></Entry>
  </ul>
}

view Entry(name: Str, meaning: Str, children: view()) {
  <li>
    <svg viewBox="-15 -15 30 30" aria-hidden="true">children()</svg>
    <div><b>{name}</b><small>{meaning}</small></div>
  </li>
}
