// The workshop's draft as a puzzle: its worn belt, and the link that opens it.
import browser { window }
import icons { Icon }
import ./belt { Belt }
import ./bench { BenchFrame, Brief }
import ./board { BoardFrame, StitchFace }
import ./challenge { code_for }
import ./chest
import ./legend { Legend }
import ./plan { PlanFrame, TopFace, TurnFace }
import ./setting { Decay, Wear }
import ./signs { Sign }
import ./sketch { Title, shown_title }
import ./stitches { Remnant, describe_stitch }
import ./threading { HoleFace, ThreadingFrame }
import ./tools { ShapesTool }
import ./weaving { Draft }

table describe(wear: Wear) -> Str {
  :light => "Plenty is left to go on."
  :heavy => "Much is lost, with a little to spare."
  :bare  => "Nothing is left to spare."
}

// The draft mustn't have a hidden hole.
pub view Offer(title: Title, draft: Draft, on.back) {
  var wear = Wear.heavy

  live decay = Decay.plan(draft) else panic("a draft with no hidden hole can be set")
  live belt = @decay.worn(@wear).belt
  live link = chest.link_to_code(code_for(title, @belt))

  <BenchFrame>
    view tray() {
      <div class="bar">
        <button class="ghost" on.click={on.back()}>
          <Icon name={icons.arrow_left}/>"Back to the draft"
        </button>
        <ShapesTool/>
      </div>
      <BlankBoard belt={@belt}/>
    }
    <h2 tabindex="-1" autofocus>{shown_title(title)}</h2>
    <Brief>"This is all that a player will see. It has one answer, and needs no guess."</Brief>
    <div class="choices panel">
      <h3>"Wear"</h3>
      <div class="segmented" role="group" aria-label="Wear">
        for choice in Wear.all {
          <button aria-pressed={choice == @wear} on.click={@wear = choice}>{choice.label}</button>
        }
      </div>
      <p class="muted">{describe(@wear)}</p>
      <Share link={@link} key={@link[..]}/>
    </div>
    <Legend/>
  </BenchFrame>
}

view Share(link: Href) {
  var site = "{window.location.origin}{window.location.pathname}"
  var notice = ""

  live address = "{@site}{link}"

  action copy_link() {
    skip if running

    is_copied = await Clipboard.write(@address)
    @notice = if is_copied { "Copied." } else { "This browser wouldn't copy it. Select it above." }
  }

  <label>"Link" <input readonly value={@address}/></label>
  <div class="row">
    <button class="primary" on.click={copy_link()}><Icon name={icons.link}/>"Copy link"</button>
    <a class="button" href={link}>"Play it"</a>
  </div>
  <p class="notice muted" role="status">{@notice}</p>
}

// The board as a player first finds it, with nothing to press.
view BlankBoard(belt: Belt) {
  <BoardFrame loom={belt.loom} label="The worn belt">
    view threading() {
      <ThreadingFrame loom={belt.loom}>
        view hole(_) { <span class="slot"><HoleFace dye={none}/></span> }
      </ThreadingFrame>
    }
    view stitch(cell) {
      (dye, slant) = (belt.dyes.get(cell), belt.slants.get(cell))
      <span
        class="slot stitch"
        class.survives={dye is not none or slant is not none}
        role="img"
        aria-label={describe_stitch(cell, dye, slant)}
      >
        <StitchFace><Remnant dye={dye} slant={slant}/></StitchFace>
        <Sign dye={dye}/>
      </span>
    }
    view plan() {
      <PlanFrame loom={belt.loom}>
        view boxes(_) {
          <span class="slot"><TurnFace turn={none}/></span>
          <TopFace hole={none}/>
        }
      </PlanFrame>
    }
  </BoardFrame>
}
