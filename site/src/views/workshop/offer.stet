// The workshop's draft as a puzzle: its worn belt, and the link that opens it.
import browser { window }
import icons { Icon }
import ../../rules/challenge { code_for }
import ../../rules/puzzle { Puzzle }
import ../../rules/weaving { Cell, Draft }
import ../../rules/workshop/sketch { Title, shown_title }
import ../../rules/workshop/wear { Decay, Wear }
import ../../state/address
import ../../state/saved_wear
import ../shared/bench_frame { BenchFrame, Brief }
import ../shared/legend { Legend }
import ../shared/toolbar { ShapesTool }
import ./refusal { RefusalFrame }
import ./worn_board { WornBoard }

table describe(wear: Wear) -> Str {
  :light => "Plenty is left to go on."
  :heavy => "Much is lost, with a little to spare."
  :bare  => "Nothing is left to spare."
}

// The draft mustn't have a hidden hole.
pub view Offer(title: Title, draft: Draft, on.back) {
  var refused: Cell? = none

  live decay = Decay.plan(draft) else panic("a draft with no hidden hole can be set")
  live kept = saved_wear.setting_for(draft)
  live wear = @kept?.wear else Wear.heavy
  live untouched = @decay.worn(@wear)
  live shown = @kept?.puzzle else @untouched
  live link = address.link_to_code(code_for(title, @shown.belt))

  fn keep(wear: Wear, puzzle: Puzzle) {
    @refused = none
    saved_wear.keep(wear, puzzle)
  }

  fn choose(choice: Wear) { keep(choice, @decay.worn(choice)) }

  fn touch(cell: Cell) {
    var after = copy @shown
    if after.touch(cell) { keep(@wear, after) } else { @refused = cell }
  }

  <BenchFrame>
    view tray() {
      <div class="bar">
        <button class="ghost" on.click={on.back()}>
          <Icon name={icons.arrow_left}/>"Back to the draft"
        </button>
        <ShapesTool/>
      </div>
      <RefusalFrame loom={draft.loom} refused={@refused} on.dismiss={@refused = none}>
        <WornBoard belt={@shown.belt} on.touch={touch(value)} on.step={@refused = none}/>
      </RefusalFrame>
    }
    <h2 tabindex="-1" autofocus>{shown_title(title)}</h2>
    <Brief>"This is all that a player will see. It has one answer, and needs no guess."</Brief>
    <p class="invitation">"Click a stitch to wear it away, or to make it whole."</p>
    <div class="choices panel">
      <h3>"Wear"</h3>
      <div class="segmented" role="group" aria-label="Wear">
        for choice in Wear.all {
          <button aria-pressed={choice == @wear} on.click={choose(choice)}>{choice.label}</button>
        }
      </div>
      <p class="muted" aria-live="polite">
        if @shown.belt == @untouched.belt { {describe(@wear)} } else { "Worn by hand." }
      </p>
      <Share link={@link} key={@link[..]}/>
    </div>
    <Legend/>
  </BenchFrame>
}

view Share(link: Href) {
  var site = "{window.location.origin}{window.location.pathname}"
  var notice = ""

  live url = "{@site}{link}"

  action copy_link() {
    skip if running

    is_copied = await Clipboard.write(@url)
    @notice = if is_copied { "Copied." } else { "This browser wouldn't copy it. Select it above." }
  }

  <label>"Link" <input readonly value={@url}/></label>
  <div class="row">
    <button class="primary" on.click={copy_link()}><Icon name={icons.link}/>"Copy link"</button>
    <a class="button" href={link}>"Play it"</a>
  </div>
  <p class="notice muted" role="status">{@notice}</p>
}
