// The board as a player first finds it, whose stitches its setter can touch up.
import ../../rules/belt { Belt }
import ../../rules/spot { Direction, Grid }
import ../../rules/weaving { Cell }
import ../../state/board_state { Lights, board_state }
import ../shared/board_frame { BoardFrame }
import ../shared/plan_frame { PlanFrame, TopFace, TurnFace }
import ../shared/stitch_button { StitchButton }
import ../shared/threading_frame { HoleFace, ThreadingFrame }

pub view WornBoard(belt: Belt, on.touch: Cell, on.step) {
  live board = board_state(
    Grid { loom: belt.loom, layout: :play },
    :stitch(Cell { row: 0, card: 0 }),
    (_, _) => Lights {},
    on.click: if value is :stitch(cell) { on.touch(cell) },
  )

  // The holes and the turns are only a picture here, so the cursor keeps to the stitches.
  fn move_cursor(direction: Direction) {
    if @board.next_spot(direction) is not :stitch(_) { return }
    @board.move_cursor(direction)
    on.step()
  }

  <BoardFrame loom={belt.loom} label="The worn belt" on.arrow={move_cursor(value)}>
    view threading() {
      <ThreadingFrame loom={belt.loom}>
        view hole(_) { <span class="slot"><HoleFace dye={none}/></span> }
      </ThreadingFrame>
    }
    view stitch(cell) {
      <StitchButton board={@board} cell={cell} remains={belt.remains(cell)}/>
    }
    view plan() {
      <PlanFrame loom={belt.loom}>
        view boxes(_) {
          <span class="slot"><TurnFace turn={none}/></span>
          <TopFace hole={none}/>
        }
      </PlanFrame>
    }
  </BoardFrame>
}
