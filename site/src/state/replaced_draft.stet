// The last draft that a belt's copy replaced. It's the one step of Undo that's saved.
import json { Json }
import storage
import ../rules/workshop/sketch { Sketch }

// `after` is the belt's copy, as it came.
data Replacement is Json { before: Sketch, after: Sketch }

pub helper replaced_draft(on.outside_change) {
  live saved =
    storage.slot<Replacement?>("replaced-draft", none, on.outside_change: on.outside_change())

  pub fn remember(before: Sketch, after: Sketch) { @saved.set(Replacement { before, after }) }

  // There's none unless this sketch is that copy, unchanged.
  pub fn replaced_by(sketch: Sketch) -> Sketch? {
    if @saved.value is some(last) and last.after == sketch { last.before } else { none }
  }
}
