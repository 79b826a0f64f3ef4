// One stitch on a board: its face, its dye's shape and its label.
import ../../rules/belt { Remains, lost }
import ../../rules/weaving { Cell }
import ../../state/board_state { board_state }
import ./dye_shape { DyeShape }
import ./spot_button { SpotButton }
import ./stitches { Mend, Remnant }

// `woven` is what a player's marks would weave here. It's a mend over whatever is lost, until the
// belt is restored, and then it's the stitch itself. The label only ever tells what remains.
pub view StitchButton(
  board: board_state,
  cell: Cell,
  remains: Remains,
  woven: Remains = lost,
  is_restored: Bool = false,
) {
  <SpotButton
    board={board}
    spot={:stitch(cell)}
    class="stitch"
    class.survives={remains != lost or is_restored}
    aria-label="Row {cell.row + 1}, card {cell.card + 1}: {describe(remains)}"
  >
    <svg viewBox="-10 -10 20 20" preserveAspectRatio="none" aria-hidden="true">
      <Remnant remains={if is_restored { woven } else { remains }}/>
      if not is_restored and not remains.is_whole() { <Mend remains={woven}/> }
    </svg>
    <DyeShape
      dye={if remains.dye is none { woven.dye } else { remains.dye }}
      is_mend={remains.dye is none and not is_restored}
    />
  </SpotButton>
}

fn describe(remains: Remains) -> Text {
  match (remains.dye, remains.slant) {
    (some(color), some(lean)) => "{color.label}, leaning {lean.name}"
    (none, some(lean)) => "faded, leaning {lean.name}"
    (some(color), none) => "{color.label}, frayed"
    (none, none) => "lost"
  }
}
