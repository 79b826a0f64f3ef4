// The state of the workshop.
import json { Json }
import router
import storage
import extra/undo
import widgets/dialog
import ../rules/spot { Grid, Spot, are_linked, move_at, next_to_type }
import ../rules/weaving { Dye, Turn }
import ../rules/workshop/editing
import ../rules/workshop/kept_wear { KeptWear }
import ../rules/workshop/sketch { Change, Sketch, max_title_length }
import ./address
import ./board_state { Lights, board_state, first_hole }

// Undo mustn't take back what was done in another tab.
var history = undo.History<Sketch>.new()

live saved = storage.slot("workshop", Sketch.starting(), on.outside_change: start_steps_afresh())

pub live mine = @saved.value
pub live draft = @mine.draft()
pub live loom = @draft.loom

// The last draft that a belt's copy replaced, and that copy as it came.
data Replacement is Json { before: Sketch, after: Sketch }

live replacement =
  storage.slot<Replacement?>("replaced-draft", none, on.outside_change: start_steps_afresh())

// It's saved apart from the draft, and waits through its changes until the draft is its own again.
live saved_wear = storage.slot<KeptWear?>("touches", none)

pub live kept_wear = @saved_wear.value

// A spell of typing in the title is one step.
var is_typing = false

pub var brush = Dye.red

pub live board =
  board_state(Grid { loom: @loom, layout: :workshop }, first_hole, lights, on.click: click(value))

fn lights(cursor: Spot, spot: Spot) -> Lights {
  Lights { is_linked: are_linked(@loom, cursor, spot, move => @draft.top(move.pack, move.row)) }
}

// Undo lasts until the player leaves, as it does on a belt.
task come_and_go {
  restart on address.is_in_workshop

  start_steps_afresh()
}

// The one step that lasts is from a belt's unchanged copy back to the draft that it replaced.
fn start_steps_afresh() {
  @history.clear()
  if @replacement.value is some(last) and last.after == @mine { @history.record(last.before) }
  stop_typing()
}

pub fn pick_up(dye: Dye) { @brush = dye }

// A click on a stitch picks up its dye.
fn click(at: Spot) {
  if at is :stitch(cell) { @brush = @draft.stitch(cell).dye }
  make(editing.click(@draft, at, @brush) else return)
}

// Typing moves down, as it does on a belt, and passes over a card's twist and pack.
pub fn type_dye(dye: Dye) {
  @brush = dye
  :hole(thread) = copy @board.cursor else return
  make(:dye(thread, dye))
  @board.go_to(next_to_type(@loom, thread))
}

pub fn type_turn(turn: Turn) {
  move = move_at(@loom, @board.cursor) else return
  make(:turn(move.row, @loom.emblems[move.pack], turn))
  @board.move_cursor(:down)
}

pub fn make(change: Change) { record(@mine.changed(change)) }

pub fn type_title(typed: Str) {
  after = @mine.changed(:title(typed.first_chars(max_title_length)))
  if after == @mine { return }
  if @is_typing { @saved.set(after) } else { record(after) }
  @is_typing = true
}

pub fn stop_typing() { @is_typing = false }

pub fn keep_wear(latest: KeptWear) { @saved_wear.set(latest) }

pub action take_up(other: Sketch) {
  skip if running

  is_sure = await dialog.confirm(
    "Replace your workshop's draft with this one?",
    detail: "Undo brings yours back, even after a reload, until you change the copy or replace it "
      + "with another.",
    accept: "Replace it",
    decline: "Keep mine",
    is_destructive: true,
  )
  if not is_sure { return }
  replace_draft(other)
  router.push(address.workshop_link)
}

fn replace_draft(other: Sketch) {
  if other == @mine { return }
  @replacement.set(Replacement { before: @mine, after: other })
  save(other)
}

pub live can_undo = @history.can_undo()
pub live can_redo = @history.can_redo()

pub fn undo_step() {
  var then = copy @mine
  if @history.undo(edit then) { save(then) }
}

pub fn redo_step() {
  var then = copy @mine
  if @history.redo(edit then) { save(then) }
}

fn record(after: Sketch) {
  if after == @mine { return }
  @history.record(@mine)
  save(after)
}

fn save(after: Sketch) {
  stop_typing()
  @saved.set(after)
}
