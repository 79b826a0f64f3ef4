// The state of the work on one belt.
import storage
import ./catalog { BeltId }
import ./marking { Spot }
import ./notes { Notes, Thread }
import ./sheet { count_off, find_clashes, keep_on_sheet }
import ./wear { unearth }
import ./weaving { Dye }

// The view that has this needs the belt as its key, since the slot's name is only read once.
pub helper game(id: BeltId) {
  live saved = storage.slot("marks-{id.slug()}", Notes {})

  pub live puzzle = unearth(id)
  pub live belt = @puzzle.belt
  pub live loom = @belt.loom
  pub live marks = keep_on_sheet(@loom, @saved.value)
  pub live notes = count_off(@loom, @marks)
  pub live clashes = find_clashes(@belt, @notes)
  pub live is_solved = @marks.spell_out(@puzzle.answer)

  // Every hole's dye survives somewhere, so these are all that the draft needs.
  pub live dyes = Dye.all.filter(dye => @belt.dyes.any((_, found) => found == dye))

  pub var brush = @dyes[0]
  pub var cursor = Spot.thread(Thread { card: 0, hole: :a })

  pub fn pick_up(dye: Dye) { @brush = dye }

  // A click on a stitch picks up its dye.
  pub fn click(spot: Spot) {
    @cursor = spot
    if spot is :stitch(cell) and @belt.dyes.get(cell) is some(dye) { @brush = dye }
    if @is_solved { return }

    var after = copy @marks
    marking.click(edit after, spot, @brush)
    write(after)
  }

  fn write(after: Notes) {
    if after != @marks { @saved.set(after) }
  }
}
