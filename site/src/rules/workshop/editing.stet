// What a click on each spot changes in the workshop's draft.
import ../spot { Spot }
import ../weaving { Draft, Dye, Emblem }
import ./sketch { Change }

// A hole takes the dye in hand, and the rest step through their choices. Nothing goes blank.
pub fn click(draft: Draft, spot: Spot, brush: Dye) -> Change? {
  loom = draft.loom
  match spot {
    :hole(thread) => :dye(thread, brush)
    :twist(card) => :twist(card, if loom.cards[card].twist == :s { :z } else { :s })
    :pack(card) => :pack(card, next_emblem(loom.emblems[loom.cards[card].pack]))
    :stitch(_) | :top(_) => none
    :turn(move) =>
      :turn(move.row, loom.emblems[move.pack], draft.plan[move.pack][move.row].opposite())
  }
}

table next_emblem(emblem: Emblem) -> Emblem {
  :sun  => :moon
  :moon => :star
  :star => :sun
}
