// Explains the puzzle, with a card to try the rules on.
import icons { Icon }
import widgets/dialog
import widgets/shortcuts
import ../../rules/belt { Remains }
import ../../rules/weaving { Dye, Turn, Twist, first_top, net_turn, top_after }
import ../../state/keys { commands }
import ../shared/card_face { CardFace }
import ../shared/plan_frame { TurnIcon }
import ../shared/stitches { Remnant }

const practice_dyes: List<Dye> = [:red, :gold, :blue, :white]
const practice_rows = 6

pub view HelpDialog(on.close) {
  <dialog.Dialog aria-label="How to play" class="wide-dialog" on.close={on.close()}>
    <header>
      <h2>"How to play"</h2>
      <button class="ghost icon" aria-label="Close" on.click={on.close()}>
        <Icon name={icons.x}/>
      </button>
    </header>
    <p>
      "Each column of the belt was woven by a square card with a thread in each of its four holes. "
      "For every row, the card makes a quarter turn, and the thread that comes to the top is the "
      "stitch. Try it."
    </p>
    <Practice/>
    <h3>"The rules"</h3>
    <ul>
      <li>
        "Every card starts with D on top. Turning forward goes on to A, B, C and D, and turning back goes the other way."
      </li>
      <li>
        "A forward turn leans like the middle stroke of the card's letter, which is \\ for S and / for Z. A back turn leans the other way."
      </li>
      <li>"Cards that have the same mark are a pack, and always turn together."</li>
    </ul>
    <h3>"Your job"</h3>
    <p>
      "Find the color in every hole, and every pack's turn in every row. There's one answer, and "
      "you never have to guess. “Hint” explains one step, and brings the spot that it would change "
      "into sight."
    </p>
    <p>
      "When a turn has left no slant, use the colors. Odd rows have A or C on top, and even rows B "
      "or D. If a stitch in an odd row isn't the color of its card's A, it has to be C. Click in "
      "the “top” column to pin that letter, and the letters above and below it follow from your turns."
    </p>
    <h3>"The workshop"</h3>
    <p>
      "“Workshop” opens a draft of your own, with 4 to 12 cards and 4 to 16 rows. Pick up a color and "
      "click a hole, or click a card's S or Z, its pack's sign or a turn. The cloth is rewoven at "
      "every change. To start from a belt that you've restored, choose “Open in the workshop” on its band. "
      "Undo brings your own draft back, even after a reload, until you change the copy or replace it "
      "with another."
    </p>
    <p>
      "“Weave the band” gives a sheet to print. “Set as a puzzle” wears the belt, and gives a link "
      "that anyone can play, with no answer in it. Light wear leaves plenty to go on, and Bare "
      "nothing to spare. Every pack has to bring each of its holes to the top in some row."
    </p>
    <p>
      "You can then wear the puzzle by hand. Click a whole stitch to wear it away, or any other to "
      "make it whole, and the link follows. A stitch stays if a player would have to guess without "
      "it. Tap the line that says so, or press Escape, to put it away."
    </p>
    <p>
      "Your wear and touches belong to the draft that they were made on, whatever its title, and "
      "are back whenever the draft is that one again. Any other starts from Heavy. One set is kept, "
      "so pressing a wear or changing a stitch, in any draft's puzzle, takes its place."
    </p>
    <h3>"Keys"</h3>
    <p>"On a belt or in the workshop, the arrow keys move about, and Enter or Space clicks."</p>
    <shortcuts.Sheet commands={commands}/>
  </dialog.Dialog>
}

view Practice() {
  var turns: List<Turn> = [:forward, :forward, :forward]

  <div class="practice dark">
    <CardFace
      dyes={practice_dyes.map(dye => some(dye))}
      quarters={Int(first_top) + net_turn(@turns)}
      aria-hidden="true"
    />
    <div class="stack">
      <span>"This card is threaded S."</span>
      for turn in Turn.all {
        <button on.click={@turns.push(turn)}><TurnIcon turn={turn}/>"Turn {turn.name}"</button>
      }
    </div>
    <ol aria-label="The latest stitches" aria-live="polite">
      for row in max(0, @turns.size - practice_rows)..@turns.size {
        top = top_after(@turns[..row + 1])
        slant = Twist.s.slant(@turns[row])
        <li>
          <svg viewBox="-10 -10 20 20" aria-hidden="true">
            <Remnant remains={Remains { dye: practice_dyes[Int(top)], slant }}/>
          </svg>
          "{@turns[row].name} to {top.letter}"
        </li>
      }
    </ol>
  </div>
}
