import site
import widgets/dialog
import widgets/tooltips
import ./state/address
import ./state/game
import ./state/my_draft
import ./views/page/damaged { Damaged }
import ./views/play/bench { Bench }
import ./views/shared/stitches { StitchOutlines }
import ./views/workshop/workshop { Workshop }

const config = site.Config { base: "./" }

// Start over never erases a mark unless the player says so.
claim before game.game.rub_out_all() { dialog.confirm returned true }

// Nor does a belt's draft take the place of the player's own.
claim before my_draft.replace_draft(_) { dialog.confirm returned true }

view Page() {
  match address.destination {
    :belt(id) => <Bench id={id} key={id.slug()}/>
    :workshop => <Workshop/>
    :damaged_link => <Damaged/>
  }
  <StitchOutlines/>
  <dialog.ConfirmDialog/>
  <tooltips.Tooltips/>
}
