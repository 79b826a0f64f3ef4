// The tools along the top of the tray.
import icons { Icon }
import ./game { game }

pub view Tools(game: game) {
  <div class="tools">
    <div class="spools" role="group" aria-label="Dye in hand">
      for dye in game.dyes {
        <button
          class="plain spool dye-{dye.name}"
          aria-label="Pick up {dye.label}"
          aria-pressed={game.brush == dye}
          on.click={game.pick_up(dye)}
        ></button>
      }
    </div>
    <button
      disabled={game.is_solved}
      aria-pressed={game.hint is not none}
      on.click={game.toggle_hint()}
    >
      <Icon name={icons.lightbulb}/>"Hint"
    </button>
  </div>
}
