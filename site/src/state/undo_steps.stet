// Undo and Redo for a value that its owner keeps: a belt's marks, or the workshop's draft.
import extra/undo

// `now` reads the value, and `on.save` has to make its own the new one.
pub helper undo_steps<T: Copy + Equal + Owned>(now: fn() -> T, on.save: T) {
  var history = undo.History<T>.new()

  pub live can_undo = @history.can_undo()
  pub live can_redo = @history.can_redo()

  // What changes nothing is no step.
  pub fn step_to(after: T) {
    if after == now() { return }
    @history.record(now())
    on.save(after)
  }

  pub fn undo_step() {
    var then = now()
    if @history.undo(edit then) { on.save(then) }
  }

  pub fn redo_step() {
    var then = now()
    if @history.redo(edit then) { on.save(then) }
  }

  // Forgets every step. If there's an `earlier` value, going back to that is then the only one.
  pub fn start_afresh(earlier: T? = none) {
    @history.clear()
    if earlier is some(before) { @history.record(before) }
  }
}
