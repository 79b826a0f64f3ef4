import ../testing/samples { small_draft }

fn walk(from: Place, way: Direction) -> List<Place> {
  loom = small_draft().loom
  var seen: List<Place> = [from], at = from
  while step(loom, at, way) != at {
    at = step(loom, at, way)
    seen.push(at)
  }

  seen
}

test "the cursor goes down a card into its cloth, and across to the turns" {
  holes = Hole.all.map(hole => Place.hole(Thread { card: 1, hole }))
  stitches = List.filled_by(6, row => Place.stitch(Cell { row, card: 1 }))
  column = holes + [Place.twist(1), Place.pack(1)] + stitches
  expect walk(column[0], :down) == column and walk(stitches[5], :up) == column.reversed()
  expect walk(stitches[2], :right)[2..]
    == [Place.turn(Move { pack: 0, row: 2 }), Place.turn(Move { pack: 1, row: 2 })]
  expect walk(:pack(0), :right) == [Place.pack(0), Place.pack(1), Place.pack(2)]
  expect walk(:turn(Move { pack: 1, row: 0 }), :up).size == 1
}

test "a cursor whose place has gone is at the last that's left" {
  loom = small_draft().loom
  expect nearest(loom, :turn(Move { pack: 2, row: 6 })) == Place.turn(Move { pack: 1, row: 5 })
  expect nearest(loom, :stitch(Cell { row: 1, card: 9 })) == Place.stitch(Cell { row: 1, card: 2 })
  expect nearest(loom, :twist(1)) == Place.twist(1)
}

test "a click steps through the choices, and a stitch has none" {
  draft = small_draft()
  expect click(draft, :twist(0), :red) == Change.twist(0, :z)
  expect click(draft, :twist(2), :red) == Change.twist(2, :s)
  expect click(draft, :pack(1), :red) == Change.pack(1, :star)
  expect click(draft, :turn(Move { pack: 1, row: 0 }), :red) == Change.turn(0, :moon, :forward)
  expect click(draft, :stitch(Cell { row: 0, card: 0 }), :red) is none
}
