import ./cursor { spot_id }
import ./game { game }
import ./marking { Spot, are_linked }

// One place on the board. Tab stops only at the cursor, and the arrows do the rest.
pub view SpotButton(game: game, spot: Spot, children: view(), ...button) {
  live is_clashing = game.clashing_spots.has(spot)

  <button
    id={spot_id(game.loom, spot)}
    tabindex={if game.cursor == spot { 0 } else { -1 }}
    aria-invalid={if @is_clashing { "true" }}
    class="plain spot"
    class.current={game.cursor == spot}
    class.linked={are_linked(game.loom, game.notes, game.cursor, spot)}
    class.hinted={game.hinted_spots.has(spot)}
    on.focus={game.follow_focus(spot)}
    on.click={game.click(spot)}
    ...
  >
    children()
  </button>
}
