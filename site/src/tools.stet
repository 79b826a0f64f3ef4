// The tools along the top of the tray.
import icons { Icon }
import ./game { game }
import ./notes { Notes }
import ./signs { Sign }

pub view Tools(game: game) {
  <div class="tools">
    <div class="spools" role="group" aria-label="Dye in hand">
      for dye in game.dyes {
        <button
          class="plain spool dye-{dye.name}"
          aria-label="Pick up {dye.label}"
          aria-pressed={game.brush == dye}
          on.click={game.pick_up(dye)}
        >
          <Sign dye={dye}/>
        </button>
      }
    </div>
    <Tool
      label="Shapes for colors"
      icon={icons.shapes}
      aria-pressed={signs.are_shown}
      on.click={signs.toggle()}
    />
    <Tool
      label="Undo"
      icon={icons.undo_2}
      disabled={not game.can_undo}
      on.click={game.undo_step()}
    />
    <Tool
      label="Redo"
      icon={icons.redo_2}
      disabled={not game.can_redo}
      on.click={game.redo_step()}
    />
    <Tool
      label="Start over"
      icon={icons.eraser}
      disabled={game.marks == Notes {}}
      on.click={game.start_over()}
    />
    <button
      disabled={game.is_solved}
      aria-pressed={game.hint is not none}
      on.click={game.toggle_hint()}
    >
      <Icon name={icons.lightbulb}/>"Hint"
    </button>
  </div>
}

view Tool(label: Str, icon: icons.Drawing, ...button) {
  <button class="ghost icon" aria-label={label} data-tip={label} ...><Icon name={icon}/></button>
}
