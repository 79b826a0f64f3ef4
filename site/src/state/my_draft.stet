// The workshop's draft, the changes that are made to it, and their Undo.
import router
import storage
import widgets/dialog
import ../rules/workshop/sketch { Change, Sketch, max_title_length }
import ./address
import ./replaced_draft { replaced_draft }
import ./undo_steps { undo_steps }

// Undo mustn't take back what was done in another tab.
live saved = storage.slot("workshop", Sketch.starting(), on.outside_change: restart_undo())
live replaced = replaced_draft(on.outside_change: restart_undo())

pub live sketch = @saved.value
pub live draft = @sketch.draft()
pub live loom = @draft.loom
pub live steps = undo_steps<Sketch>(() => @sketch, on.save: save(value))

// A spell of typing in the title is one step.
var is_typing = false

pub fn make(change: Change) { @steps.step_to(@sketch.changed(change)) }

pub fn type_title(typed: Str) {
  after = @sketch.changed(:title(typed.first_chars(max_title_length)))
  if after == @sketch { return }
  if @is_typing { @saved.set(after) } else { @steps.step_to(after) }
  @is_typing = true
}

pub fn stop_typing() { @is_typing = false }

fn save(after: Sketch) {
  stop_typing()
  @saved.set(after)
}

// Forgets every step but the saved one, from a belt's unchanged copy to the draft that it replaced.
fn restart_undo() {
  @steps.start_afresh(earlier: @replaced.replaced_by(@sketch))
  stop_typing()
}

// The other steps last for one visit to the workshop, as they do on a belt.
task restart_undo_on_each_visit {
  restart on address.is_in_workshop

  restart_undo()
}

pub action take_up(other: Sketch) {
  skip if running

  is_sure = await dialog.confirm(
    "Replace your workshop's draft with this one?",
    detail: "Undo brings yours back, even after a reload, until you change the copy or replace it "
      + "with another.",
    accept: "Replace it",
    decline: "Keep mine",
    is_destructive: true,
  )
  if not is_sure { return }
  replace_draft(other)
  router.push(address.workshop_link)
}

// An ordinary step wouldn't last into the visit that follows, so this one is saved.
fn replace_draft(other: Sketch) {
  if other == @sketch { return }
  @replaced.remember(@sketch, other)
  save(other)
  restart_undo()
}
