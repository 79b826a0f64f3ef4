// The workshop, where a player designs a draft of their own.
import widgets/shortcuts
import ./bench { BenchFrame, Brief }
import ./keys { commands, obey_in_workshop }
import ./masthead { Masthead }
import ./sketch_board { SketchBoard }
import ./sketch_form { SketchForm }
import ./studio
import ./tools { Toolbar }
import ./weaving { Dye }

pub view Workshop() {
  var listener = shortcuts.Listener()

  fn hear(key: KeyEvent) { obey_in_workshop(@listener.press(key, commands) else return) }

  <div on.keydown={hear(event)}>
    <Masthead/>
    <main>
      <BenchFrame>
        view tray() {
          <Toolbar
            dyes={Dye.all}
            brush={studio.brush}
            can_undo={studio.can_undo}
            can_redo={studio.can_redo}
            on.pick_up={studio.pick_up(value)}
            on.undo={studio.undo_step()}
            on.redo={studio.redo_step()}
          />
          <SketchBoard/>
        }
        <h2>"Your workshop"</h2>
        <Brief>
          "Pick up a color and click a hole. Click a card's S or Z, its pack's sign, or a turn, to "
          "change it."
        </Brief>
        <SketchForm/>
      </BenchFrame>
    </main>
  </div>
}
