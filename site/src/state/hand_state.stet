// The dye in hand, and typing at the cursor, which are the same in play and in the workshop.
import ../rules/notes { Move, Thread }
import ../rules/spot { move_at, next_to_type }
import ../rules/weaving { Dye, Turn }
import ./board_state { board_state }

// The owner's handlers make the changes, since one has marks and the other a draft.
pub helper hand_state(
  board: board_state,
  dyes: [Dye],
  on.thread: (Thread, Dye),
  on.turn: (Move, Turn),
) {
  pub live spools = dyes
  pub var brush = dyes[0]

  pub fn pick_up(dye: Dye) { @brush = dye }

  // It picks the dye up wherever the cursor is, and threads it if that's on a hole.
  pub fn type_spool(at: Size) {
    @brush = dyes.get(at) else return
    :hole(thread) = copy board.cursor else return
    on.thread((thread, @brush))
    board.go_to(next_to_type(board.loom, thread))
  }

  // It moves down, so that a pack can be filled in without the arrows.
  pub fn type_turn(turn: Turn) {
    on.turn((move_at(board.loom, board.cursor) else return, turn))
    board.move_cursor(:down)
  }
}
