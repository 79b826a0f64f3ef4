// The tray on which the belt lies.
import ../../rules/play/counting { dye_from, slant_from }
import ../../rules/weaving { Cell, Loom }
import ../../state/game { game }
import ../../state/keys { arrow }
import ../shared/dye_shape { DyeShape }
import ../shared/stitches { Mend, Remnant, describe_stitch }
import ./plan { Plan }
import ./spot_button { SpotButton }
import ./threading { Threading }

pub view Board(game: game) {
  <BoardFrame
    loom={game.loom}
    label="The worn belt"
    on.keydown={
      game.move_cursor(arrow(event) else return)
      event.prevent_default()
    }
  >
    view threading() { <Threading game={game}/> }
    view stitch(cell) { <BeltCell game={game} cell={cell}/> }
    view plan() { <Plan game={game}/> }
  </BoardFrame>
}

// Lines up the cards, the belt and the plan, whatever is drawn in them.
pub view BoardFrame(
  loom: Loom,
  label: Str,
  threading: view(),
  stitch: view(Cell),
  plan: view(),
  ...div,
) {
  <div
    class="board"
    style.--cards={loom.cards.size}
    style.--packs={loom.pack_count}
    style.--rows={loom.row_count}
    ...
  >
    threading()
    <div class="row-numbers" aria-hidden="true">
      for row in 0..loom.row_count { <span>"{row + 1}"</span> }
    </div>
    <div class="belt" role="group" aria-label={label}>
      for cell in loom.cells() key cell { stitch(cell) }
    </div>
    plan()
  </div>
}

pub view StitchFace(children: view()) {
  <svg viewBox="-10 -10 20 20" preserveAspectRatio="none" aria-hidden="true">children()</svg>
}

view BeltCell(game: game, cell: Cell) {
  live dye = game.belt.dyes.get(cell)
  live slant = game.belt.slants.get(cell)
  live woven_dye = dye_from(game.loom, game.notes, cell)
  live woven_slant = slant_from(game.loom, game.notes, cell)

  <SpotButton
    game={game}
    spot={:stitch(cell)}
    class="stitch"
    class.survives={@dye is not none or @slant is not none or game.is_solved}
    aria-label={describe_stitch(cell, @dye, @slant)}
  >
    <StitchFace>
      if game.is_solved {
        <Remnant dye={@woven_dye} slant={@woven_slant}/>
      } else {
        <Remnant dye={@dye} slant={@slant}/>
        if @dye is none or @slant is none { <Mend dye={@woven_dye} slant={@woven_slant}/> }
      }
    </StitchFace>
    <DyeShape
      dye={if @dye is none { @woven_dye } else { @dye }}
      is_mend={@dye is none and not game.is_solved}
    />
  </SpotButton>
}
