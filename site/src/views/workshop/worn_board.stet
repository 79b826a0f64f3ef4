// The board as a player first finds it, whose stitches its setter can touch up.
import ../../rules/belt { Belt }
import ../../rules/spot { Direction, Grid, Spot }
import ../../rules/weaving { Cell }
import ../../state/keys { arrow }
import ../shared/board_frame { BoardFrame, StitchFace }
import ../shared/dye_shape { DyeShape }
import ../shared/plan_frame { PlanFrame, TopFace, TurnFace }
import ../shared/spot_button { GridButton }
import ../shared/stitches { Remnant, describe_stitch }
import ../shared/threading_frame { HoleFace, ThreadingFrame }

pub view WornBoard(belt: Belt, on.touch: Cell, on.step) {
  var current = Cell { row: 0, card: 0 }

  fn go_to(cell: Cell) {
    @current = cell
    Window.focus(Spot.stitch(cell).id())
  }

  // The holes and the turns are only a picture here, so the cursor keeps to the stitches.
  fn move_cursor(direction: Direction) {
    :stitch(next) =
      Grid { loom: belt.loom, layout: :play }.step(:stitch(@current), direction) else return
    go_to(next)
    on.step()
  }

  <BoardFrame
    loom={belt.loom}
    label="The worn belt"
    on.keydown={
      move_cursor(arrow(event) else return)
      event.prevent_default()
    }
  >
    view threading() {
      <ThreadingFrame loom={belt.loom}>
        view hole(_) { <span class="slot"><HoleFace dye={none}/></span> }
      </ThreadingFrame>
    }
    view stitch(cell) {
      (dye, slant) = (belt.dyes.get(cell), belt.slants.get(cell))
      <GridButton
        id={Spot.stitch(cell).id()}
        is_current={cell == @current}
        is_linked={false}
        class="stitch"
        class.survives={dye is not none or slant is not none}
        aria-label={describe_stitch(cell, dye, slant)}
        on.focus={@current = cell}
        on.click={
          go_to(cell)
          on.touch(cell)
        }
      >
        <StitchFace><Remnant dye={dye} slant={slant}/></StitchFace>
        <DyeShape dye={dye}/>
      </GridButton>
    }
    view plan() {
      <PlanFrame loom={belt.loom}>
        view boxes(_) {
          <span class="slot"><TurnFace turn={none}/></span>
          <TopFace hole={none}/>
        }
      </PlanFrame>
    }
  </BoardFrame>
}
