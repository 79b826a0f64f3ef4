import ./game { game }
import ./marking { Spot }

// One place on the board.
pub view SpotButton(game: game, spot: Spot, children: view(), ...button) {
  <button class="plain spot" class.current={game.cursor == spot} on.click={game.click(spot)} ...>
    children()
  </button>
}
