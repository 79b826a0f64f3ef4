// The state of the work on one belt.
import storage
import extra/undo
import ./catalog { BeltId }
import ./hint { next_hint, take_hint }
import ./marking { Spot, spots_of_hint }
import ./notes { Notes, Thread }
import ./sheet { count_off, find_clashes, keep_on_sheet }
import ./wear { unearth }
import ./weaving { Dye }

// The view that has this needs the belt as its key, since the slot's name is only read once.
pub helper game(id: BeltId) {
  // Undo mustn't take back what was done in another tab.
  var history = undo.History<Notes>.new()
  live saved = storage.slot("marks-{id.slug()}", Notes {}, on.outside_change: @history.clear())

  pub live puzzle = unearth(id)
  pub live belt = @puzzle.belt
  pub live loom = @belt.loom
  pub live marks = keep_on_sheet(@loom, @saved.value)
  pub live notes = count_off(@loom, @marks)
  pub live clashes = find_clashes(@belt, @notes)
  pub live is_solved = @marks.spell_out(@puzzle.answer)

  // Every hole's dye survives somewhere, so these are all that the draft needs.
  pub live dyes = Dye.all.filter(dye => @belt.dyes.any((_, found) => found == dye))

  pub var brush = @dyes[0]
  pub var cursor = Spot.thread(Thread { card: 0, hole: :a })

  var wants_hint = false

  pub live hint = if @wants_hint { next_hint(@puzzle, @marks) } else { none }
  pub live hinted_spots = if @hint is some(hint) { spots_of_hint(@loom, hint) } else { [] }

  pub fn pick_up(dye: Dye) { @brush = dye }

  // A click on a stitch picks up its dye.
  pub fn click(spot: Spot) {
    @cursor = spot
    if spot is :stitch(cell) and @belt.dyes.get(cell) is some(dye) { @brush = dye }
    if @is_solved { return }

    var after = copy @marks
    marking.click(edit after, spot, @brush)
    write(after)
  }

  pub fn toggle_hint() { @wants_hint = not @wants_hint }

  pub fn accept_hint() {
    var after = copy @marks
    take_hint(edit after, @hint else return)
    @cursor = @hinted_spots[0]
    write(after)
  }

  pub live can_undo = @history.can_undo()
  pub live can_redo = @history.can_redo()

  pub fn undo_step() {
    var marks_then = copy @marks
    if @history.undo(edit marks_then) { save(marks_then) }
  }

  pub fn redo_step() {
    var marks_then = copy @marks
    if @history.redo(edit marks_then) { save(marks_then) }
  }

  pub fn start_over() { write(Notes {}) }

  fn write(after: Notes) {
    if after == @marks { return }
    @history.record(@marks)
    save(after)
  }

  fn save(after: Notes) {
    @wants_hint = false
    @saved.set(after)
  }
}
