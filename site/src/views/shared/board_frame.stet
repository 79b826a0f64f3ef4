// The board that play, the workshop and a puzzle's screen all have.
import ../../rules/spot { Direction }
import ../../rules/weaving { Cell, Loom }

// Lines up the cards, the belt and the plan, whatever is drawn in them.
pub view BoardFrame(
  loom: Loom,
  label: Str,
  threading: view(),
  stitch: view(Cell),
  plan: view(),
  on.arrow: Direction,
  ...div,
) {
  <div
    class="board"
    style.--cards={loom.cards.size}
    style.--packs={loom.pack_count}
    style.--rows={loom.row_count}
    on.keydown={
      on.arrow(arrow(event) else return)
      event.prevent_default()
    }
    ...
  >
    threading()
    <div class="row-numbers" aria-hidden="true">
      for row in 0..loom.row_count { <span>"{row + 1}"</span> }
    </div>
    <div class="belt" role="group" aria-label={label}>
      for cell in loom.cells() key cell { stitch(cell) }
    </div>
    plan()
  </div>
}

// An arrow with Alt, Ctrl or Meta is left to the browser.
fn arrow(press: KeyEvent) -> Direction? {
  if press.alt or press.ctrl or press.meta { return none }
  Direction.from_name((try press.key.strip_prefix("Arrow")).lower_ascii())
}
