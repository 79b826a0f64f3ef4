import ../../rules/spot { Spot }
import ../../state/board_state { board_state }

// One spot on a board. Tab stops only at the cursor, and the arrows do the rest.
pub view SpotButton(board: board_state, spot: Spot, children: view(), ...button) {
  is_current = board.cursor == spot
  lights = board.lights_on(spot)

  <button
    id={spot.id()}
    tabindex={if is_current { 0 } else { -1 }}
    class="plain spot"
    class.current={is_current}
    class.linked={lights.is_linked}
    class.hinted={lights.is_hinted}
    aria-invalid={if lights.is_clashing { "true" }}
    on.focus={board.follow_focus(spot)}
    on.click={board.click(spot)}
    ...
  >
    children()
  </button>
}
