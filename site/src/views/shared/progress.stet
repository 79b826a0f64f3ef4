// How many of a belt's holes and turns have been marked.
import ../../rules/notes { Notes }
import ../../rules/weaving { Loom }

pub view Progress(loom: Loom, marks: Notes) {
  <div class="tallies">
    <Tally label="Holes" done={marks.threads.size} total={loom.cards.size * 4}/>
    <Tally label="Turns" done={marks.turns.size} total={loom.move_count()}/>
  </div>
}

view Tally(label: Str, done: Int, total: Int) {
  <div class="tally">
    <span>{label}</span>
    <b>"{done} of {total}"</b>
    <progress aria-label={label} max={total} value={done}></progress>
  </div>
}
