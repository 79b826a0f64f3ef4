// The state of the workshop.
import storage
import extra/undo
import ./chest
import ./cursor { Direction }
import ./notes { Thread }
import ./place { Place, nearest, place_id, step }
import ./sketch { Change, Sketch }
import ./weaving { Dye }

// Undo mustn't take back what was done in another tab.
var history = undo.History<Sketch>.new()

live saved = storage.slot("workshop", Sketch.starting(), on.outside_change: @history.clear())

pub live mine = @saved.value
pub live draft = @mine.draft()
pub live loom = @draft.loom

pub var brush = Dye.red

var last_place = Place.hole(Thread { card: 0, hole: :a })
pub live cursor = nearest(@loom, @last_place)

// Undo lasts until the player leaves, as it does on a belt.
task forget_steps {
  restart on chest.is_in_workshop

  if not chest.is_in_workshop { @history.clear() }
}

pub fn pick_up(dye: Dye) { @brush = dye }

pub fn follow_focus(to: Place) { @last_place = to }

pub fn move_cursor(direction: Direction) { go_to(step(@loom, @cursor, direction)) }

// A click on a stitch picks up its dye.
pub fn click(at: Place) {
  go_to(at)
  if at is :stitch(cell) { @brush = @draft.stitch(cell).dye }
  make(place.click(@draft, at, @brush) else return)
}

pub fn make(change: Change) { record(@mine.changed(change)) }

pub live can_undo = @history.can_undo()
pub live can_redo = @history.can_redo()

pub fn undo_step() {
  var then = copy @mine
  if @history.undo(edit then) { @saved.set(then) }
}

pub fn redo_step() {
  var then = copy @mine
  if @history.redo(edit then) { @saved.set(then) }
}

fn go_to(to: Place) {
  @last_place = to
  Window.focus(place_id(@loom, to))
}

fn record(after: Sketch) {
  if after == @mine { return }
  @history.record(@mine)
  @saved.set(after)
}
