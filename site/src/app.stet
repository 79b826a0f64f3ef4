import site
import widgets/dialog
import widgets/tooltips
import ./bench { Bench }
import ./chest
import ./game
import ./stitches { StitchShapes }
import ./studio
import ./workshop { Workshop }

const config = site.Config { base: "./" }

// Start over never erases a mark unless the player says so.
claim before game.game.rub_out_all() { dialog.confirm returned true }

// Nor does a belt's draft take the place of the player's own.
claim before studio.replace_draft(_) { dialog.confirm returned true }

view Page() {
  if chest.open_belt is some(id) { <Bench id={id} key={id}/> } else { <Workshop/> }
  <StitchShapes/>
  <dialog.ConfirmDialog/>
  <tooltips.Tooltips/>
}
