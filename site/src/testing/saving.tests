// Saves things in the browser, as an earlier visit or another tab would. The keys are written out,
// and not taken from the program, since they're what's in players' browsers.
import json
import test_tabs { BrowserTab }
import ../rules/notes { Notes }
import ../rules/numbered/catalog { BeltId }
import ../rules/numbered/pattern { design }
import ../rules/workshop/sketch { Sketch }
import ./samples { facts_of, notes_of }

fn marks_key(slug: Str) -> Text { "marks-{slug}" }

pub fn save_marks_text(tab: BrowserTab, slug: Str, text: Str?) {
  tab.store(:local, marks_key(slug), text)
}

pub fn saved_marks_text(tab: BrowserTab, id: BeltId) -> Text? {
  tab.stored(:local, marks_key(id.slug()))
}

pub fn save_marks(tab: BrowserTab, id: BeltId, marks: Notes) {
  save_marks_text(tab, id.slug(), json.encode(marks))
}

// Saves the whole of a belt's draft, as if it had been restored.
pub fn save_restored(tab: BrowserTab, id: BeltId) {
  save_marks(tab, id, notes_of(facts_of(design(id))))
}

pub fn save_sketch(tab: BrowserTab, sketch: Sketch) {
  tab.store(:local, "workshop", json.encode(sketch))
}

pub fn save_shapes_on(tab: BrowserTab) { tab.store(:local, "shows-signs", "true") }
