// The board that play, the workshop and a puzzle's screen all have.
import ../../rules/weaving { Cell, Loom }

// Lines up the cards, the belt and the plan, whatever is drawn in them.
pub view BoardFrame(
  loom: Loom,
  label: Str,
  threading: view(),
  stitch: view(Cell),
  plan: view(),
  ...div,
) {
  <div
    class="board"
    style.--cards={loom.cards.size}
    style.--packs={loom.pack_count}
    style.--rows={loom.row_count}
    ...
  >
    threading()
    <div class="row-numbers" aria-hidden="true">
      for row in 0..loom.row_count { <span>"{row + 1}"</span> }
    </div>
    <div class="belt" role="group" aria-label={label}>
      for cell in loom.cells() key cell { stitch(cell) }
    </div>
    plan()
  </div>
}

pub view StitchFace(children: view()) {
  <svg viewBox="-10 -10 20 20" preserveAspectRatio="none" aria-hidden="true">children()</svg>
}
