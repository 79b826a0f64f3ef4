import ../../rules/cursor { spot_id }
import ../../rules/play/marking { Spot, are_linked }
import ../../state/game { game }

// One place on the board.
pub view SpotButton(game: game, spot: Spot, children: view(), ...GridButton) {
  live is_clashing = game.clashing_spots.has(spot)

  <GridButton
    id={spot_id(game.loom, spot)}
    is_current={game.cursor == spot}
    is_linked={are_linked(game.loom, game.notes, game.cursor, spot)}
    aria-invalid={if @is_clashing { "true" }}
    class.hinted={game.hinted_spots.has(spot)}
    on.focus={game.follow_focus(spot)}
    on.click={game.click(spot)}
    ...
  >
    children()
  </GridButton>
}

// Tab stops only at the cursor, and the arrows do the rest.
pub view GridButton(is_current: Bool, is_linked: Bool, children: view(), ...button) {
  <button
    tabindex={if is_current { 0 } else { -1 }}
    class="plain spot"
    class.current={is_current}
    class.linked={is_linked}
    ...
  >
    children()
  </button>
}
