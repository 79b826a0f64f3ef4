// Shows the card that the cursor is on, turned as the player's marks have it.
import ../../rules/deduction { possible_tops }
import ../../rules/notes { Move, Notes, Thread }
import ../../rules/spot { card_at, move_at }
import ../../rules/weaving { Hole, first_top }
import ../../state/game { game }
import ../../state/shapes_switch
import ../shared/card_face { CardFace }

pub view Inspector(game: game) {
  live index = card_at(game.loom, game.board.cursor)
  live card = game.loom.cards[@index]
  live move = move_at(game.loom, game.board.cursor)
  live dyes = Hole.all.map(hole => game.marks.threads.get(Thread { card: @index, hole }))
  live quarters = if @move is some(move) { quarters_at(game.notes, move) } else { Int(first_top) }

  <div class="inspector panel">
    <div class="stand" class.unsure={@move is some(move) and not game.notes.tops.has(move)}>
      <CardFace
        dyes={@dyes}
        quarters={@quarters}
        shows_shapes={shapes_switch.is_on}
        aria-hidden="true"
      />
    </div>
    <div>
      <h3>"Card {@index + 1}"</h3>
      <p class="muted">
        "In the {game.loom.pack_name(@card.pack)} pack, threaded {@card.twist.letter}."
      </p>
      <p>{describe_top(game.notes, @move)}</p>
    </div>
  </div>
}

// Goes from each known letter to the next by the shortest way.
fn quarters_at(notes: Notes, move: Move) -> Int {
  var quarters = Int(first_top)
  for row in 0..=move.row {
    hole = notes.tops.get(Move { ..move, row }) else continue
    quarters += (Int(hole) - quarters + 1).floor_mod(4) - 1
  }

  quarters
}

fn describe_top(notes: Notes, at: Move?) -> Text {
  move = at else return "Before row 1, it has {first_top.letter} on top."
  if notes.tops.get(move) is some(hole) {
    return "In row {move.row + 1}, it has {hole.letter} on top."
  }

  (one, other) = possible_tops(move.row)
  "In row {move.row + 1}, it has either {one.letter} or {other.letter} on top."
}
