// The tray on which a board lies, and the column beside it.

// The children go beside the tray, or below it on a phone.
pub view BenchFrame(tray: view(), children: view()) {
  <div class="bench">
    <div class="tray dark">tray()</div>
    <aside>children()</aside>
  </div>
}

pub view Brief(children: view()) { <p class="brief">children()</p> }
