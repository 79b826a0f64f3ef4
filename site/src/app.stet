import site
import widgets/dialog
import widgets/tooltips
import ./bench { Bench }
import ./chest
import ./game
import ./stitches { StitchShapes }

const config = site.Config { base: "./" }

// Start over never erases a mark unless the player says so.
claim before game.game.rub_out_all() { dialog.confirm returned true }

view Page() {
  <Bench id={chest.open_belt} key={chest.open_belt}/>
  <StitchShapes/>
  <dialog.ConfirmDialog/>
  <tooltips.Tooltips/>
}
