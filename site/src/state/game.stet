// The state of the work on one belt.
import storage
import widgets/dialog
import ../rules/notes { Move, Notes }
import ../rules/origin { Origin }
import ../rules/play/clashes { find_clashes }
import ../rules/play/counting { count_off }
import ../rules/play/hint { next_hint }
import ../rules/play/marking { keep_on_board, put, spots_of_clashes, spots_of_hint, take_hint }
import ../rules/spot { Grid, Spot, are_linked }
import ../rules/weaving { Hole }
import ./board_state { Lights, board_state, first_hole }
import ./hand_state { hand_state }
import ./saved_marks
import ./undo_steps { undo_steps }

// The view that has this needs the belt as its key, since the slot's name is only read once.
pub helper game(id: Origin) {
  // Undo mustn't take back what was done in another tab.
  live saved =
    storage.slot(saved_marks.key_for(id), Notes {}, on.outside_change: @steps.start_afresh())

  pub live puzzle = id.puzzle()
  pub live belt = @puzzle.belt
  pub live loom = @belt.loom
  pub live marks = keep_on_board(@loom, @saved.value)
  pub live is_solved = @marks.spell_out(@puzzle.answer)

  // Pins are only working notes, so a wrong one mustn't show in a belt that's restored.
  pub live pins = if @is_solved { Map<Move, Hole>() } else { @marks.tops }
  pub live notes = count_off(@loom, Notes { ..@marks, tops: @pins })
  pub live clashes = find_clashes(@belt, @notes)
  pub live clashing_spots = spots_of_clashes(@clashes)

  var wants_hint = false

  // Another tab may restore the belt while a hint is open.
  pub live hint = if @wants_hint and not @is_solved { next_hint(@puzzle, @marks) } else { none }
  pub live hinted_spots = if @hint is some(hint) { spots_of_hint(@loom, hint) } else { [] }

  pub live steps = undo_steps<Notes>(() => @marks, on.save: save(value))

  pub live board =
    board_state(Grid { loom: @loom, layout: :play }, first_hole, lights, on.click: click(value))

  // Every hole's dye survives somewhere, so these spools are all that the draft needs.
  pub live hand = hand_state(
    @board,
    @belt.surviving_dyes(),
    on.thread: write(put(@marks, :thread(value.0, value.1))),
    on.turn: write(put(@marks, :turn(value.0, value.1))),
  )

  fn lights(cursor: Spot, spot: Spot) -> Lights {
    Lights {
      is_linked: are_linked(@loom, cursor, spot, move => @notes.tops.get(move)),
      is_clashing: @clashing_spots.has(spot),
      is_hinted: @hinted_spots.has(spot),
    }
  }

  // A click on a stitch picks up its dye.
  fn click(spot: Spot) {
    if spot is :stitch(cell) and @belt.dyes.get(cell) is some(dye) { @hand.pick_up(dye) }
    write(marking.click(@marks, spot, @hand.brush))
  }

  pub fn rub_out() { write(marking.rub_out(@marks, @board.cursor)) }

  pub fn toggle_hint() { @wants_hint = not @wants_hint and not @is_solved }

  pub fn accept_hint() {
    after = take_hint(@marks, @hint else return)
    @board.go_to(@hinted_spots[0])
    write(after)
  }

  pub action start_over() {
    skip if running

    is_sure = await dialog.confirm(
      "Rub out all your marks on this belt?",
      accept: "Rub them out",
      decline: "Keep them",
      is_destructive: true,
    )
    if is_sure { rub_out_all() }

    // Every key works on the board, and the button that asked may now be disabled.
    @board.go_to(@board.cursor)
  }

  pub live is_asking = start_over.running

  fn rub_out_all() { @steps.step_to(Notes {}) }

  // A stray click or key can't spoil a belt that's restored.
  fn write(after: Notes) {
    if not @is_solved { @steps.step_to(after) }
  }

  fn save(after: Notes) {
    @wants_hint = false
    @saved.set(after)
  }
}
