// The screen on which a draft weaves a long band, above the sheet that's printed.
import icons { Icon }
import ../../rules/band { lengthen }
import ../../rules/weaving { Draft, first_top }
import ../../state/shapes_switch
import ./loom_scene { LoomScene }
import ./printout { PlanChart, Strips, ThreadingChart, strip_count }

const row_time = 140ms

// A strip of about this many rows has stitches of a lifelike size, across a sheet of paper.
const strip_rows = 72

// The children are more things to do, and go between the way back and the button that prints.
pub view BandScreen(heading: Str, draft: Draft, way_back: Str, children: view(), on.back) {
  live repeats = strip_count * (strip_rows / (2 * draft.loom.row_count))
  live band = lengthen(draft, @repeats)
  live length = @band.loom.row_count

  var woven: Size = 0
  var fresh_starts = 0

  task weave {
    restart on @fresh_starts

    @woven = 0
    if Window.matches_media("(prefers-reduced-motion: reduce)") { @woven = @length }
    while @woven < @length {
      @woven += 1
      await sleep(row_time)
    }
  }

  fn finish_or_restart() {
    if @woven < @length { @woven = @length } else { @fresh_starts += 1 }
  }

  <div class="finale">
    <header>
      <h2 tabindex="-1" autofocus>{heading}</h2>
      <div class="row actions">
        <button class="ghost" on.click={on.back()}>
          <Icon name={icons.arrow_left}/>{way_back}
        </button>
        children()
        <button class="primary" on.click={Window.print()}>
          <Icon name={icons.printer}/>"Print the band"
        </button>
      </div>
    </header>
    <div class="loom dark">
      <LoomScene band={@band} woven={@woven}/>
      <footer>
        <span class="count">"Row {@woven} of {@length}"</span>
        <button class="ghost small" on.click={finish_or_restart()}>
          if @woven < @length { "Finish now" } else { "Weave again" }
        </button>
      </footer>
    </div>
    <div class="page panel">
      <Strips band={@band} woven={@woven}/>
      <div class="charts">
        <div class="threads">
          <ThreadingChart draft={draft}/>
          <button
            class="ghost small"
            aria-pressed={shapes_switch.is_on}
            on.click={shapes_switch.toggle()}
          >
            <Icon name={icons.shapes}/>"Shapes for colors"
          </button>
        </div>
        <div class="recipe">
          <PlanChart draft={draft}/>
          <p class="muted">
            "Start with {first_top.letter} on top. ↓ is a turn forward, and ↑ a turn back. Weave the "
            "plan, and then undo its turns from last to first. Doing that {@repeats} times makes "
            "these {@length} rows. The strips join end to end."
          </p>
          <p class="loom-warning">
            "The picture follows the puzzle's rule, that every turn shows a new hole. On a real loom, "
            "a change of direction shows the same thread again, so a woven band will look different."
          </p>
        </div>
      </div>
    </div>
  </div>
}
