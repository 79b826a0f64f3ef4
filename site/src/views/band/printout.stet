// The sheet that's printed: the whole band, in strips, and the draft that weaves it.
import ../../rules/weaving { Draft, Emblem, Hole }
import ../shared/dye_shape { DyeShape }
import ../shared/packs { PackIcon }
import ../shared/plan_frame { TurnIcon }
import ../shared/stitches { Cloth }

pub const strip_count = 3

// On the screen, a cover hides the rows that haven't been woven yet. Moving it costs far less than
// drawing the strip again for every row, and paper simply leaves it off.
pub view Strips(band: Draft, woven: Size) {
  length = band.loom.row_count / strip_count

  for strip in 0..strip_count {
    first = strip * length
    <div class="strip" role="img" aria-label="Rows {first + 1} to {first + length} of the band">
      <Cloth band={band} first={first} length={length}/>
      <div
        class="cover"
        style.translate="{percent_woven(woven - first, length).round_to(2)}%"
      ></div>
    </div>
  }
}

fn percent_woven(rows: Int, length: Size) -> F64 { F64(rows.clamp(0, length) * 100) / F64(length) }

pub view ThreadingChart(draft: Draft) {
  <table class="chart threading-chart">
    <caption>"Threading"</caption>
    <tbody>
      <tr>
        <th scope="row">"Card"</th>
        for index in 0..draft.loom.cards.size { <th scope="col">"{index + 1}"</th> }
      </tr>
      for hole in Hole.all {
        <tr>
          <th scope="row">{hole.letter}</th>
          for index, dyes in draft.threading key index {
            dye = dyes[Int(hole)]
            <td class="swatch dye-{dye.name}">
              <span class="sr-only">{dye.label}</span><DyeShape dye={dye}/>
            </td>
          }
        </tr>
      }
      <tr>
        <th scope="row">"Side"</th>
        for index, card in draft.loom.cards key index { <td>{card.twist.letter}</td> }
      </tr>
      <tr>
        <th scope="row">"Pack"</th>
        for index, card in draft.loom.cards key index {
          <td><PackLabel emblem={draft.loom.emblems[card.pack]}/></td>
        }
      </tr>
    </tbody>
  </table>
}

pub view PlanChart(draft: Draft) {
  <table class="chart plan-chart">
    <caption>"Turning plan"</caption>
    <tbody>
      <tr>
        <th scope="row">"Row"</th>
        for row in 0..draft.loom.row_count { <th scope="col">"{row + 1}"</th> }
      </tr>
      for pack, turns in draft.plan key pack {
        <tr>
          <th scope="row"><PackLabel emblem={draft.loom.emblems[pack]}/></th>
          for row, turn in turns key row {
            <td class="turn-{turn.name}">
              <TurnIcon turn={turn}/><span class="sr-only">{turn.name}</span>
            </td>
          }
        </tr>
      }
    </tbody>
  </table>
}

view PackLabel(emblem: Emblem) {
  <PackIcon emblem={emblem}/>
  <span class="sr-only">{emblem.name}</span>
}
