// The state of the workshop.
import json { Json }
import router
import storage
import widgets/dialog
import ../rules/spot { Grid, Spot, are_linked }
import ../rules/weaving { Dye }
import ../rules/workshop/editing
import ../rules/workshop/kept_wear { KeptWear }
import ../rules/workshop/sketch { Change, Sketch, max_title_length }
import ./address
import ./board_state { Lights, board_state, first_hole }
import ./hand_state { hand_state }
import ./undo_steps { undo_steps }

// Undo mustn't take back what was done in another tab.
live saved = storage.slot("workshop", Sketch.starting(), on.outside_change: start_steps_afresh())

pub live mine = @saved.value
pub live draft = @mine.draft()
pub live loom = @draft.loom

// The last draft that a belt's copy replaced, and that copy as it came.
data Replacement is Json { before: Sketch, after: Sketch }

live replacement =
  storage.slot<Replacement?>("replaced-draft", none, on.outside_change: start_steps_afresh())

// It's saved apart from the draft, and waits through its changes until the draft is its own again.
live saved_wear = storage.slot<KeptWear?>("touches", none)

pub live kept_wear = @saved_wear.value

// A spell of typing in the title is one step.
var is_typing = false

pub live steps = undo_steps<Sketch>(() => @mine, on.save: save(value))

pub live board =
  board_state(Grid { loom: @loom, layout: :workshop }, first_hole, lights, on.click: click(value))

pub live hand = hand_state(
  @board,
  Dye.all,
  on.thread: make(:dye(value.0, value.1)),
  on.turn: make(:turn(value.0.row, @loom.emblems[value.0.pack], value.1)),
)

fn lights(cursor: Spot, spot: Spot) -> Lights {
  Lights { is_linked: are_linked(@loom, cursor, spot, move => @draft.top(move.pack, move.row)) }
}

// Undo lasts until the player leaves, as it does on a belt.
task come_and_go {
  restart on address.is_in_workshop

  start_steps_afresh()
}

// The one step that lasts is from a belt's unchanged copy back to the draft that it replaced.
fn start_steps_afresh() {
  @steps.start_afresh(
    earlier: if @replacement.value is some(last) and last.after == @mine {
      last.before
    } else {
      none
    }
  )
  stop_typing()
}

// A click on a stitch picks up its dye.
fn click(at: Spot) {
  if at is :stitch(cell) { @hand.pick_up(@draft.stitch(cell).dye) }
  make(editing.click(@draft, at, @hand.brush) else return)
}

pub fn make(change: Change) { @steps.step_to(@mine.changed(change)) }

pub fn type_title(typed: Str) {
  after = @mine.changed(:title(typed.first_chars(max_title_length)))
  if after == @mine { return }
  if @is_typing { @saved.set(after) } else { @steps.step_to(after) }
  @is_typing = true
}

pub fn stop_typing() { @is_typing = false }

pub fn keep_wear(latest: KeptWear) { @saved_wear.set(latest) }

pub action take_up(other: Sketch) {
  skip if running

  is_sure = await dialog.confirm(
    "Replace your workshop's draft with this one?",
    detail: "Undo brings yours back, even after a reload, until you change the copy or replace it "
      + "with another.",
    accept: "Replace it",
    decline: "Keep mine",
    is_destructive: true,
  )
  if not is_sure { return }
  replace_draft(other)
  router.push(address.workshop_link)
}

fn replace_draft(other: Sketch) {
  if other == @mine { return }
  @replacement.set(Replacement { before: @mine, after: other })
  save(other)
}

fn save(after: Sketch) {
  stop_typing()
  @saved.set(after)
}
