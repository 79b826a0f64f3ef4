// The workshop's board, on which the whole draft can be changed.
import ../../rules/belt { Remains }
import ../../rules/notes { Move, Thread }
import ../../rules/weaving { Cell }
import ../../state/my_draft
import ../../state/studio
import ../shared/board_frame { BoardFrame }
import ../shared/packs { PackIcon }
import ../shared/plan_frame { PlanFrame, TopFace, TurnFace, describe_turn }
import ../shared/spot_button { SpotButton }
import ../shared/stitch_button { StitchButton }
import ../shared/threading_frame { HoleFace, ThreadingFrame, TwistFace, describe_hole }

pub view SketchBoard() {
  <BoardFrame
    loom={my_draft.loom}
    label="Your cloth"
    class="sketch"
    on.arrow={studio.board.move_cursor(value)}
  >
    view threading() {
      <ThreadingFrame loom={my_draft.loom}>
        view hole(thread) { <HoleButton thread={thread}/> }
        view foot(card) { <CardButtons index={card}/> }
      </ThreadingFrame>
    }
    view stitch(cell) { <ClothCell cell={cell}/> }
    view plan() {
      <PlanFrame loom={my_draft.loom}>
        view boxes(move) { <TurnBoxes move={move}/> }
      </PlanFrame>
    }
  </BoardFrame>
}

view HoleButton(thread: Thread) {
  dye = my_draft.draft.threading[thread.card][Int(thread.hole)]

  <SpotButton board={studio.board} spot={:hole(thread)} aria-label={describe_hole(thread, dye)}>
    <HoleFace dye={dye}/>
  </SpotButton>
}

view CardButtons(index: Size) {
  card = my_draft.sketch.cards[index]

  <SpotButton
    board={studio.board}
    spot={:twist(index)}
    class="key"
    aria-label="Card {index + 1}, side: {card.twist.letter}"
  >
    <TwistFace twist={card.twist}/>
  </SpotButton>
  <SpotButton
    board={studio.board}
    spot={:pack(index)}
    class="key"
    aria-label="Card {index + 1}, pack: {card.emblem.name}"
  >
    <PackIcon emblem={card.emblem}/>
  </SpotButton>
}

view ClothCell(cell: Cell) {
  live remains = Remains.whole(my_draft.draft.stitch(cell))

  <StitchButton board={studio.board} cell={cell} remains={@remains}/>
}

// The hole on top follows from the turns, so there's nothing to click there.
view TurnBoxes(move: Move) {
  turn = my_draft.draft.plan[move.pack][move.row]

  <SpotButton
    board={studio.board}
    spot={:turn(move)}
    aria-label={describe_turn(my_draft.loom, move, turn)}
  >
    <TurnFace turn={turn}/>
  </SpotButton>
  <TopFace hole={my_draft.draft.top(move.pack, move.row)}/>
}
