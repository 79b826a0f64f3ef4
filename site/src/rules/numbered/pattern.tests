import ../weaving { Hole }
import ./catalog { last_number }

test "every design has its kind's size, uses every pack and shows every hole" {
  set_time_limit(120s)
  for kind in Kind.all {
    for number in 1..=last_number {
      draft = design(BeltId { kind, number })
      expect draft.loom.cards.size == kind.cards and draft.loom.row_count == kind.rows
      expect Set.of(draft.plan).size == kind.packs

      // A numbered belt has at most four spools.
      expect Set.of(draft.threading.flat_map(dyes => dyes[..].map(dye => dye))).size <= 4
      for pack in 0..kind.packs {
        expect draft.loom.cards.any(card => card.pack == pack)
        expect Set.of(List.filled_by(kind.rows, row => draft.top(pack, row))).size == Hole.all.size
      }
    }
  }
}
