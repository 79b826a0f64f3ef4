// The board of a belt that's being played: what survives, and the player's marks.
import ../../rules/notes { Move, Thread }
import ../../rules/play/counting { stitch_from }
import ../../rules/weaving { Cell }
import ../../state/game { game }
import ../shared/board_frame { BoardFrame }
import ../shared/plan_frame { PlanFrame, TopFace, TurnFace, describe_turn }
import ../shared/spot_button { SpotButton }
import ../shared/stitch_button { StitchButton }
import ../shared/threading_frame { HoleFace, ThreadingFrame, describe_hole }

pub view PlayBoard(game: game) {
  <BoardFrame loom={game.loom} label="The worn belt" on.arrow={game.board.move_cursor(value)}>
    view threading() { <Threading game={game}/> }
    view stitch(cell) { <BeltCell game={game} cell={cell}/> }
    view plan() { <Plan game={game}/> }
  </BoardFrame>
}

view BeltCell(game: game, cell: Cell) {
  live woven = stitch_from(game.loom, game.notes, cell)

  <StitchButton
    board={game.board}
    cell={cell}
    remains={game.belt.remains(cell)}
    woven={@woven}
    is_restored={game.is_solved}
  />
}

view Threading(game: game) {
  <ThreadingFrame loom={game.loom}>
    view hole(thread) { <HoleButton game={game} thread={thread}/> }
  </ThreadingFrame>
}

view HoleButton(game: game, thread: Thread) {
  live dye = game.marks.threads.get(thread)

  <SpotButton board={game.board} spot={:hole(thread)} aria-label={describe_hole(thread, @dye)}>
    <HoleFace dye={@dye}/>
  </SpotButton>
}

view Plan(game: game) {
  <PlanFrame loom={game.loom}>
    view boxes(move) {
      <TurnButton game={game} move={move}/>
      <TopButton game={game} move={move}/>
    }
  </PlanFrame>
}

view TurnButton(game: game, move: Move) {
  live turn = game.marks.turns.get(move)

  <SpotButton
    board={game.board}
    spot={:turn(move)}
    aria-label={describe_turn(game.loom, move, @turn)}
  >
    <TurnFace turn={@turn}/>
  </SpotButton>
}

view TopButton(game: game, move: Move) {
  live hole = game.notes.tops.get(move)
  live is_pinned = game.pins.has(move)

  <SpotButton
    board={game.board}
    spot={:top(move)}
    aria-label="Row {move.row + 1}, {game.loom.pack_name(move.pack)} top: {@hole?.letter else "unknown"}{if @is_pinned { ", pinned" } else { "" }}"
  >
    <TopFace hole={@hole} is_pinned={@is_pinned}/>
  </SpotButton>
}
