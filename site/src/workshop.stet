// The workshop, where a player designs a draft of their own.
import widgets/shortcuts
import ./bench { BenchFrame, Brief }
import ./finale { BandScreen }
import ./keys { commands, obey_in_workshop }
import ./masthead { Masthead }
import ./sketch { shown_title }
import ./sketch_board { SketchBoard }
import ./sketch_form { SketchForm }
import ./stitches { Sample }
import ./studio
import ./tools { Toolbar }
import ./weaving { Dye }

type Screen = draft | band

pub view Workshop() {
  var listener = shortcuts.Listener()
  var screen = Screen.draft

  fn hear(key: KeyEvent) {
    if @screen != :draft { return }
    obey_in_workshop(@listener.press(key, commands) else return)
  }

  <div on.keydown={hear(event)}>
    <Masthead on.workshop={@screen = :draft}/>
    <main>
      if @screen == :band {
        // Another tab may shorten the band, so it's then woven afresh.
        <BandScreen
          heading={shown_title(studio.mine.title)}
          draft={studio.draft}
          way_back="Back to the draft"
          key={studio.loom.row_count}
          on.back={@screen = :draft}
        />
      } else {
        <Drafting on.weave={@screen = :band}/>
      }
    </main>
  </div>
}

view Drafting(on.weave) {
  <BenchFrame>
    view tray() {
      <Toolbar
        dyes={Dye.all}
        brush={studio.brush}
        can_undo={studio.can_undo}
        can_redo={studio.can_redo}
        on.pick_up={studio.pick_up(value)}
        on.undo={studio.undo_step()}
        on.redo={studio.redo_step()}
      />
      <SketchBoard/>
    }
    <h2>"Your workshop"</h2>
    <Brief>
      "Pick up a color and click a hole. Click a card's S or Z, its pack's sign, or a turn, to "
      "change it."
    </Brief>
    <SketchForm/>
    <div class="panel">
      <h3>"As a band"</h3>
      <Sample draft={studio.draft}/>
      <div class="row">
        <button on.click={on.weave()}>"Weave the band"</button>
      </div>
    </div>
  </BenchFrame>
}
