// The "Shapes for colors" switch.
import storage

// The key is from when a shape was called a sign, and is in players' browsers.
live saved = storage.slot("shows-signs", false)
pub live is_on = @saved.value

pub fn toggle() { @saved.set(not @is_on) }
