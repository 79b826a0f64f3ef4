// The work on one belt.
import ../../rules/origin { Origin }
import ../../state/chest
import ../../state/game { game }
import ../../state/keys { keyboard }
import ../page/masthead { Masthead }
import ../shared/bench_frame { BenchFrame, Brief }
import ../shared/legend { Legend }
import ../shared/progress { Progress }
import ./advice { Advice }
import ./belt_title { BeltTitle }
import ./finale { Finale }
import ./inspector { Inspector }
import ./play_board { PlayBoard }
import ./tools { Tools }

// This is long enough to see the belt made whole, before the band takes its place.
const pause_to_admire = 1.5s

// The masthead is drawn here so that the belt's keys are heard from it too.
pub view Bench(id: Origin) {
  live work = game(id)
  live keys = keyboard(
    @work.hand,
    on.rub_out: @work.rub_out(),
    on.hint: @work.toggle_hint(),
    on.undo: @work.steps.undo_step(),
    on.redo: @work.steps.redo_step(),
  )

  var shows_band = false

  task start_weaving {
    restart on @work.is_solved

    @shows_band = false
    if not @work.is_solved { return }
    chest.keep(id)
    await sleep(pause_to_admire)
    await until not @work.is_asking
    @shows_band = true
  }

  <div on.keydown={if not @shows_band { @keys.hear(event) }}>
    <Masthead on.resume={@shows_band = false}/>
    <main>
      if @shows_band {
        <Finale id={id} draft={@work.puzzle.answer} on.back={@shows_band = false}/>
      } else {
        <BenchFrame>
          view tray() {
            <Tools game={@work}/>
            <PlayBoard game={@work}/>
          }
          <BeltTitle id={id}/>
          <Brief>
            "Each card wove the column below it, by a quarter turn for every row. From what survives, "
            "work out its four threads and how it was turned."
          </Brief>
          <Progress loom={@work.loom} marks={@work.marks}/>
          <Advice game={@work} on.weave={@shows_band = true}/>
          if chest.is_restored(id) and not @work.is_solved {
            <p class="kept">
              "You've restored this belt before."
              <button class="small" on.click={@shows_band = true}>"See its band"</button>
            </p>
          }
          <Inspector game={@work}/>
          <Legend/>
        </BenchFrame>
      }
    </main>
  </div>
}
