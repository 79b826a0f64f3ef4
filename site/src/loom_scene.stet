// The cards at work, with the band flowing away to their left.
import ./card_face { CardFace }
import ./stitches { WovenRow }
import ./weaving { Draft, Dye, first_top, net_turn }

// The scene is measured in stitches, which are 20 units square.
const rows_in_view = 30
const fell = rows_in_view * 20
const scene_width = fell + 200

pub view LoomScene(band: Draft, woven: Size) {
  height = band.loom.cards.size * 20

  <svg
    class="scene"
    viewBox="0 -24 {scene_width} {height + 48}"
    role="img"
    aria-label="The cards turning, and the band growing from them"
  >
    for index, card in band.loom.cards key index {
      <CardAtWork
        index={index}
        y={height - 10 - index * 20}
        dyes={band.threading[index][..].map(dye => some(dye))}
        quarters={Int(first_top) + net_turn(band.plan[card.pack][..woven])}
      />
    }
    <g class="cloth" style.translate="{fell - woven * 20}px {height}px">
      <g transform="rotate(-90)">
        for row in max(0, woven - rows_in_view - 2)..woven { <WovenRow draft={band} row={row}/> }
      </g>
    </g>
  </svg>
}

// The cards stand in two files, since each is wider than its stitches.
view CardAtWork(index: Size, y: Int, dyes: List<Dye?>, quarters: Int) {
  x = fell + 90 + index % 2 * 42

  for hole, dye in dyes key hole {
    spread = (hole * 2 - 3) * 2
    <path
      class="warp dye-{dye?.name else "none"}"
      d="M{fell - 4} {y}L{x} {y + spread}L{scene_width} {y + spread / 2}"
    />
  }
  <CardFace dyes={dyes} quarters={quarters} x={x - 19} y={y - 19} width="38" height="38"/>
}
