// The belts that have been restored, each with a piece of its band.
import icons { Icon }
import widgets/dialog
import ./band { lengthen }
import ./catalog { BeltId }
import ./chest
import ./pattern { design }
import ./stitches { Cloth }

const sample_rows = 48

pub view ChestDialog(on.close) {
  <dialog.Dialog aria-label="Your chest" class="wide-dialog" on.close={on.close()}>
    <header>
      <h2>"Your chest"</h2>
      <button class="ghost icon" aria-label="Close" on.click={on.close()}>
        <Icon name={icons.x}/>
      </button>
    </header>
    if chest.restored.is_empty() {
      <p class="empty">
        "It's empty. Each belt that you restore is kept here, to look at or print again."
      </p>
    }
    <ul>
      for id in chest.restored.reversed() key id row_height 140 {
        <li><a href={chest.link(id)} on.click={on.close()}>{id.title()} <Sample id={id}/></a></li>
      }
    </ul>
  </dialog.Dialog>
}

view Sample(id: BeltId) {
  live band = lengthen(design(id), sample_rows.ceil_div(2 * id.kind.rows))

  <Cloth band={@band} first={0} length={sample_rows}/>
}
