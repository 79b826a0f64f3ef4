import ./game { game }
import ./marking { Spot, spot_of_clue }

// One place on the board.
pub view SpotButton(game: game, spot: Spot, children: view(), ...button) {
  live is_clashing = game.clashes.any(clue => spot_of_clue(clue) == spot)

  <button
    aria-invalid={if @is_clashing { "true" }}
    class="plain spot"
    class.current={game.cursor == spot}
    class.hinted={game.hinted_spots.has(spot)}
    on.click={game.click(spot)}
    ...
  >
    children()
  </button>
}
