// The workshop's cursor and dye in hand, which stay as they are from one visit to the next.
import ../rules/notes { Move }
import ../rules/spot { Grid, Spot, are_linked }
import ../rules/weaving { Dye, Turn }
import ../rules/workshop/editing
import ./board_state { Lights, board_state, first_hole }
import ./hand_state { hand_state }
import ./my_draft

pub live board = board_state(
  Grid { loom: my_draft.loom, layout: :workshop },
  first_hole,
  lights,
  on.click: click(value),
)

pub live hand = hand_state(
  @board,
  Dye.all,
  on.thread: my_draft.make(:dye(value.0, value.1)),
  on.turn: set_turn(value.0, value.1),
)

fn lights(cursor: Spot, spot: Spot) -> Lights {
  Lights {
    is_linked: are_linked(my_draft.loom, cursor, spot, it => my_draft.draft.top(it.pack, it.row)),
  }
}

// A click on a stitch picks up its dye.
fn click(spot: Spot) {
  if spot is :stitch(cell) { @hand.pick_up(my_draft.draft.stitch(cell).dye) }
  my_draft.make(editing.click(my_draft.draft, spot, @hand.brush) else return)
}

fn set_turn(move: Move, turn: Turn) {
  my_draft.make(:turn(move.row, my_draft.loom.emblems[move.pack], turn))
}
