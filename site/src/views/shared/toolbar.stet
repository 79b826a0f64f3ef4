// The spools and the tools along the top of the tray.
import icons { Icon }
import ../../state/hand_state { hand_state }
import ../../state/shapes_switch
import ../../state/undo_steps { undo_steps }
import ./dye_shape { DyeShape }

pub view Toolbar<T: Copy + Equal + Owned>(
  hand: hand_state,
  steps: undo_steps<T>,
  children: view(),
) {
  <div class="tools">
    <div class="spools" role="group" aria-label="Dye in hand">
      for dye in hand.spools {
        <button
          class="plain spool dye-{dye.name}"
          aria-label="Pick up {dye.label}"
          aria-pressed={hand.brush == dye}
          on.click={hand.pick_up(dye)}
        >
          <DyeShape dye={dye}/>
        </button>
      }
    </div>
    <ShapesTool/>
    <Tool
      label="Undo"
      icon={icons.undo_2}
      disabled={not steps.can_undo}
      on.click={steps.undo_step()}
    />
    <Tool
      label="Redo"
      icon={icons.redo_2}
      disabled={not steps.can_redo}
      on.click={steps.redo_step()}
    />
    children()
  </div>
}

pub view ShapesTool() {
  <Tool
    label="Shapes for colors"
    icon={icons.shapes}
    aria-pressed={shapes_switch.is_on}
    on.click={shapes_switch.toggle()}
  />
}

pub view Tool(label: Str, icon: icons.Drawing, ...button) {
  <button class="ghost icon" aria-label={label} data-tip={label} ...><Icon name={icon}/></button>
}
