// The cards at work, with the band flowing away to their left.
import ../../rules/weaving { Draft, Dye, first_top, net_turn }
import ../shared/card_face { CardFace }
import ../shared/stitches { WovenRows }
import ../shared/yarn { pitch }

const rows_in_view = 30

// The fell is the edge of the cloth, where each new row is woven.
const fell = rows_in_view * pitch
const scene_width = fell + 200

pub view LoomScene(band: Draft, woven: Size) {
  height = band.loom.cards.size * pitch

  <svg
    class="scene"
    viewBox="0 -24 {scene_width} {height + 48}"
    role="img"
    aria-label="The cards turning, and the band growing from them"
  >
    for index, card in band.loom.cards key index {
      <CardAtWork
        index={index}
        y={height - pitch / 2 - index * pitch}
        dyes={band.threading[index][..].map(dye => some(dye))}
        quarters={Int(first_top) + net_turn(band.plan[card.pack][..woven])}
      />
    }
    <g class="flowing" style.translate="{fell - woven * pitch}px">
      <WovenRows band={band} first={max(0, woven - rows_in_view - 2)} end={woven}/>
    </g>
  </svg>
}

// The cards stand in two files, since each is wider than its stitches.
view CardAtWork(index: Size, y: Int, dyes: List<Dye?>, quarters: Int) {
  x = fell + 90 + index % 2 * 42

  for hole, dye in dyes key hole {
    spread = (hole * 2 - 3) * 2
    <path
      class="warp dye-{dye?.name else "none"}"
      d="M{fell - 4} {y}L{x} {y + spread}L{scene_width} {y + spread / 2}"
    />
  }
  <CardFace dyes={dyes} quarters={quarters} x={x - 19} y={y - 19} width="38" height="38"/>
}
