// The tray on which a board lies, and the column beside it.
import ./measuring { Edges, edges_of }

// The children go beside the tray, or below it on a phone.
pub view BenchFrame(tray: view(), children: view()) {
  <div class="bench">
    <div class="tray dark">tray()</div>
    <aside>children()</aside>
  </div>
}

pub view Brief(children: view()) { <p class="brief">children()</p> }

// How far down the window the tray can be seen. A panel of the column is to its side at a desk, and
// may lie over it on a phone.
pub fn room_for_tray(panel: Edges) -> Int {
  if panel.left < edges_of(".tray").right { panel.span().top } else { Window.size().1 }
}
