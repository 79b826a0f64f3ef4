// The side of the draft, where each pack has a turn and a top hole for every row of the belt.
import icons { Icon }
import ./game { game }
import ./notes { Move }
import ./packs { PackIcon }
import ./spot_button { SpotButton }
import ./weaving { Turn, first_top }

pub view Plan(game: game) {
  <div class="packs" aria-hidden="true">
    for emblem in game.loom.emblems {
      <div class="pack-head">
        <PackIcon emblem={emblem}/>
        <small>"turn"</small>
        <small>"top"</small>
        <span class="start">{first_top.letter}</span>
      </div>
    }
  </div>
  <div class="plan" role="group" aria-label="Turning plan">
    for pack, emblem in game.loom.emblems key pack {
      <div class="pack pack-{emblem.name}">
        for row in 0..game.loom.row_count {
          <TurnButton game={game} move={Move { pack, row }}/>
          <TopButton game={game} move={Move { pack, row }}/>
        }
      </div>
    }
  </div>
}

view TurnButton(game: game, move: Move) {
  live turn = game.marks.turns.get(move)

  <SpotButton
    game={game}
    spot={:turn(move)}
    aria-label="Row {move.row + 1}, {game.loom.pack_name(move.pack)} turn: {@turn?.name else "blank"}"
  >
    if @turn is some(turn) {
      <span class="turn turn-{turn.name}"><TurnIcon turn={turn}/></span>
    } else {
      <span class="turn"></span>
    }
  </SpotButton>
}

view TopButton(game: game, move: Move) {
  live letter = game.notes.tops.get(move)?.letter
  live is_pinned = game.pins.has(move)

  <SpotButton
    game={game}
    spot={:top(move)}
    aria-label="Row {move.row + 1}, {game.loom.pack_name(move.pack)} top: {@letter else "unknown"}{if @is_pinned { ", pinned" } else { "" }}"
  >
    <span class="top" class.pinned={@is_pinned}>{@letter else "·"}</span>
  </SpotButton>
}

// Forward runs down the page, the way that the belt grows.
pub view TurnIcon(turn: Turn) {
  <Icon name={if turn == :forward { icons.arrow_down } else { icons.arrow_up }}/>
}
