// The workshop, where a player designs a draft of their own.
import ../../rules/workshop/sketch { shown_title }
import ../../rules/workshop/wear { Hidden, first_hidden }
import ../../state/keys { keyboard }
import ../../state/my_draft
import ../../state/studio
import ../band/band_screen { BandScreen }
import ../page/masthead { Masthead }
import ../shared/bench_frame { BenchFrame, Brief }
import ../shared/stitches { Sample }
import ../shared/toolbar { Toolbar }
import ./offer { Offer }
import ./sketch_board { SketchBoard }
import ./sketch_form { SketchForm }

type Screen = draft | band | puzzle

pub view Workshop() {
  var screen = Screen.draft

  live hidden = first_hidden(my_draft.draft)

  // A draft has nothing to rub out, and needs no hints.
  live keys =
    keyboard(studio.hand, on.undo: my_draft.steps.undo_step(), on.redo: my_draft.steps.redo_step())

  // Another tab may hide a hole while the puzzle is showing.
  task withdraw_puzzle {
    run while @screen == :puzzle and @hidden is not none

    @screen = :draft
  }

  <div on.keydown={if @screen == :draft { @keys.hear(event) }}>
    <Masthead on.workshop={@screen = :draft}/>
    <main>
      if @screen == :band {
        // Another tab may shorten the band, so it's then woven afresh.
        <BandScreen
          heading={shown_title(my_draft.sketch.title)}
          draft={my_draft.draft}
          way_back="Back to the draft"
          key={my_draft.loom.row_count}
          on.back={@screen = :draft}
        />
      } else if @screen == :puzzle and @hidden is none {
        // Another tab may change the draft, and that's a new puzzle.
        <Offer
          title={my_draft.sketch.title}
          draft={my_draft.draft}
          key={my_draft.draft}
          on.back={@screen = :draft}
        />
      } else {
        <Drafting hidden={@hidden} on.weave={@screen = :band} on.set={@screen = :puzzle}/>
      }
    </main>
  </div>
}

view Drafting(hidden: Hidden?, on.weave, on.set) {
  // A draft that's only for weaving may hide a hole, so nothing is said until it's to be set.
  var was_refused = false

  fn set_puzzle() {
    if hidden is none { on.set() } else { @was_refused = true }
  }

  <BenchFrame>
    view tray() {
      <Toolbar hand={studio.hand} steps={my_draft.steps}/>
      <SketchBoard/>
    }
    <h2>"Your workshop"</h2>
    <Brief>
      "Pick up a color and click a hole. Click a card's S or Z, its pack's sign, or a turn, to "
      "change it."
    </Brief>
    <SketchForm/>
    <div class="panel">
      <h3>"Your band"</h3>
      <Sample draft={my_draft.draft}/>
      <div class="row">
        <button on.click={on.weave()}>"Weave the band"</button>
        <button class="primary" on.click={set_puzzle()}>"Set as a puzzle"</button>
      </div>
      if @was_refused and hidden is some(first) {
        <p class="alert warning" role="alert">
          "The {my_draft.loom.pack_name(first.pack)} pack never shows hole {first.hole.letter}, so "
          "nobody could recover it."
        </p>
      }
    </div>
  </BenchFrame>
}
