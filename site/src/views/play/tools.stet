// The tools along the top of the tray.
import icons { Icon }
import ../../rules/notes { Notes }
import ../../rules/weaving { Dye }
import ../../state/game { game }
import ../../state/shapes_switch
import ../shared/dye_shape { DyeShape }

pub view Tools(game: game) {
  <Toolbar
    dyes={game.dyes}
    brush={game.brush}
    can_undo={game.can_undo}
    can_redo={game.can_redo}
    on.pick_up={game.pick_up(value)}
    on.undo={game.undo_step()}
    on.redo={game.redo_step()}
  >
    <Tool
      label="Start over"
      icon={icons.eraser}
      disabled={game.marks == Notes {}}
      on.click={game.start_over()}
    />
    <button
      disabled={game.is_solved}
      aria-pressed={game.hint is not none}
      on.click={game.toggle_hint()}
    >
      <Icon name={icons.lightbulb}/><span class="word">"Hint"</span>
    </button>
  </Toolbar>
}

pub view Toolbar(
  dyes: [Dye],
  brush: Dye,
  can_undo: Bool,
  can_redo: Bool,
  children: view(),
  on.pick_up: Dye,
  on.undo,
  on.redo,
) {
  <div class="tools">
    <div class="spools" role="group" aria-label="Dye in hand">
      for dye in dyes {
        <button
          class="plain spool dye-{dye.name}"
          aria-label="Pick up {dye.label}"
          aria-pressed={brush == dye}
          on.click={on.pick_up(dye)}
        >
          <DyeShape dye={dye}/>
        </button>
      }
    </div>
    <ShapesTool/>
    <Tool label="Undo" icon={icons.undo_2} disabled={not can_undo} on.click={on.undo()}/>
    <Tool label="Redo" icon={icons.redo_2} disabled={not can_redo} on.click={on.redo()}/>
    children()
  </div>
}

pub view ShapesTool() {
  <Tool
    label="Shapes for colors"
    icon={icons.shapes}
    aria-pressed={shapes_switch.is_on}
    on.click={shapes_switch.toggle()}
  />
}

view Tool(label: Str, icon: icons.Drawing, ...button) {
  <button class="ghost icon" aria-label={label} data-tip={label} ...><Icon name={icon}/></button>
}
