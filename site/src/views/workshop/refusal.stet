// The line about a stitch that has to stay.
import browser { window }
import ../../rules/weaving { Cell, Loom }
import ../shared/measuring { edges_of, edges_of_spot }

// The children are the board that has the stitch.
pub view RefusalFrame(loom: Loom, refused: Cell?, children: view(), on.dismiss) {
  var is_high = false

  // The line goes low unless it would lie over the stitch or its neighbors there.
  task keep_clear {
    restart on refused

    cell = refused else return
    loop {
      // Its styles decide where it would lie when low, so it has to be drawn there to be measured.
      @is_high = false
      await next_draw()
      @is_high = line_reaches_neighbors(loom, cell)
      await Window.wait_for(["scroll", "resize"])
    }
  }

  fn hear_escape() {
    window.on_keydown(key => if key.key == "Escape" { on.dismiss() })
  }

  <div class="frame">
    children()
    <div class="refusal" class.high={@is_high} role="status">
      if refused is some(cell) {
        // A press on it leaves the focus where it was, so that the arrows go on working.
        <p
          role="presentation"
          on.mount={hear_escape()}
          on.mousedown={event.prevent_default()}
          on.click={on.dismiss()}
        >
          "Row {cell.row + 1}, card {cell.card + 1} has to stay, or a player would have to guess. "
          "Making others whole may free it."
        </p>
      }
    </div>
  </div>
}

// A line that's low comes up from below, so the stitch under this one is the first that it reaches.
fn line_reaches_neighbors(loom: Loom, cell: Cell) -> Bool {
  below = Cell { ..cell, row: min(cell.row + 1, loom.row_count - 1) }
  edges_of(".refusal p").top < edges_of_spot(:stitch(below)).bottom
}
