// The tray on which the belt lies.
import ./belt { Belt }
import ./stitches { Remnant, describe_remnant }
import ./weaving { Cell }

pub view Board(belt: Belt) {
  loom = belt.loom

  <div
    class="board"
    style.--cards={loom.cards.size}
    style.--packs={loom.pack_count}
    style.--rows={loom.row_count}
  >
    <div class="row-numbers" aria-hidden="true">
      for row in 0..loom.row_count { <span>"{row + 1}"</span> }
    </div>
    <div class="belt" role="group" aria-label="The worn belt">
      for cell in loom.cells() key cell { <BeltCell belt={belt} cell={cell}/> }
    </div>
  </div>
}

view BeltCell(belt: Belt, cell: Cell) {
  live dye = belt.dyes.get(cell)
  live slant = belt.slants.get(cell)

  <button
    class="plain stitch"
    aria-label="Row {cell.row + 1}, card {cell.card + 1}: {describe_remnant(@dye, @slant)}"
  >
    <svg viewBox="-10 -10 20 20" preserveAspectRatio="none" aria-hidden="true">
      <Remnant dye={@dye} slant={@slant}/>
    </svg>
  </button>
}
