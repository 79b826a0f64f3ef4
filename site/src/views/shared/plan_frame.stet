// The side of the draft, where each pack has a turn and a top hole for every row of the belt.
import icons { Icon }
import ../../rules/notes { Move }
import ../../rules/weaving { Hole, Loom, Turn, first_top }
import ./packs { PackIcon }

// A move's two `boxes` are its turn and then its top.
pub view PlanFrame(loom: Loom, boxes: view(Move)) {
  <div class="packs" aria-hidden="true">
    for emblem in loom.emblems {
      <div class="pack-head">
        <PackIcon emblem={emblem}/>
        <small>"turn"</small>
        <small>"top"</small>
        <span class="start">{first_top.letter}</span>
      </div>
    }
  </div>
  <div class="plan" role="group" aria-label="Turning plan">
    for pack, emblem in loom.emblems key pack {
      <div class="pack pack-{emblem.name}">
        for row in 0..loom.row_count { boxes(Move { pack, row }) }
      </div>
    }
  </div>
}

pub fn describe_turn(loom: Loom, move: Move, turn: Turn?) -> Text {
  "Row {move.row + 1}, {loom.pack_name(move.pack)} turn: {turn?.name else "blank"}"
}

pub view TurnFace(turn: Turn?) {
  if turn is some(made) {
    <span class="turn turn-{made.name}"><TurnIcon turn={made}/></span>
  } else {
    <span class="turn"></span>
  }
}

pub view TopFace(hole: Hole?, is_pinned: Bool = false) {
  <span class="top" class.pinned={is_pinned}>{hole?.letter else "·"}</span>
}

// Forward runs down the page, the way that the belt grows.
pub view TurnIcon(turn: Turn) {
  <Icon name={if turn == :forward { icons.arrow_down } else { icons.arrow_up }}/>
}
