// The one wear that's kept. It's saved apart from the draft, so that it can wait through changes
// until the draft is its own again.
import storage
import ../rules/puzzle { Puzzle }
import ../rules/weaving { Draft }
import ../rules/workshop/kept_wear { KeptWear, Setting }
import ../rules/workshop/wear { Wear }

// The key is from when only touches were kept, and is in players' browsers.
live saved = storage.slot<KeptWear?>("touches", none)

pub fn setting_for(draft: Draft) -> Setting? { @saved.value?.setting_for(draft) }

pub fn keep(wear: Wear, puzzle: Puzzle) { @saved.set(KeptWear(wear, puzzle)) }
