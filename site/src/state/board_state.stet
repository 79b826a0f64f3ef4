// What every board has: a cursor that goes with the focus, and spots that light up.
import ../rules/notes { Thread }
import ../rules/spot { Direction, Grid, Spot }

pub data Lights { is_linked: Bool = false, is_clashing: Bool = false, is_hinted: Bool = false }

pub const first_hole = Spot.hole(Thread { card: 0, hole: :a })

// `lights` is given the cursor, and then the spot that's being drawn.
pub helper board_state(grid: Grid, start: Spot, lights: fn(Spot, Spot) -> Lights, on.click: Spot) {
  var last_spot = start

  pub live loom = grid.loom
  pub live cursor = grid.nearest(@last_spot)

  pub fn lights_on(spot: Spot) -> Lights { lights(@cursor, spot) }

  // The focus can reach a spot without a click or an arrow, and the keys have to act there.
  pub fn follow_focus(spot: Spot) { @last_spot = spot }

  pub fn go_to(spot: Spot) {
    @last_spot = spot
    Window.focus(spot.id())
  }

  pub fn next_spot(direction: Direction) -> Spot { grid.step(@cursor, direction) }

  pub fn move_cursor(direction: Direction) { go_to(next_spot(direction)) }

  pub fn click(spot: Spot) {
    go_to(spot)
    on.click(spot)
  }
}
