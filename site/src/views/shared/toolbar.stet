// The spools and the tools along the top of the tray.
import icons { Icon }
import ../../rules/weaving { Dye }
import ../../state/shapes_switch
import ./dye_shape { DyeShape }

pub view Toolbar(
  dyes: [Dye],
  brush: Dye,
  can_undo: Bool,
  can_redo: Bool,
  children: view(),
  on.pick_up: Dye,
  on.undo,
  on.redo,
) {
  <div class="tools">
    <div class="spools" role="group" aria-label="Dye in hand">
      for dye in dyes {
        <button
          class="plain spool dye-{dye.name}"
          aria-label="Pick up {dye.label}"
          aria-pressed={brush == dye}
          on.click={on.pick_up(dye)}
        >
          <DyeShape dye={dye}/>
        </button>
      }
    </div>
    <ShapesTool/>
    <Tool label="Undo" icon={icons.undo_2} disabled={not can_undo} on.click={on.undo()}/>
    <Tool label="Redo" icon={icons.redo_2} disabled={not can_redo} on.click={on.redo()}/>
    children()
  </div>
}

pub view ShapesTool() {
  <Tool
    label="Shapes for colors"
    icon={icons.shapes}
    aria-pressed={shapes_switch.is_on}
    on.click={shapes_switch.toggle()}
  />
}

pub view Tool(label: Str, icon: icons.Drawing, ...button) {
  <button class="ghost icon" aria-label={label} data-tip={label} ...><Icon name={icon}/></button>
}
