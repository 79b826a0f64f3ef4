import ../testing/samples { small_draft }

fn small_workshop() -> Grid { Grid { loom: small_draft().loom, layout: :workshop } }

fn walk(from: Spot, way: Direction) -> List<Spot> {
  grid = small_workshop()
  var seen: List<Spot> = [from], at = from
  while grid.step(at, way) != at {
    at = grid.step(at, way)
    seen.push(at)
  }

  seen
}

test "in the workshop, the cursor goes down a card into its cloth, and across to the turns" {
  holes = Hole.all.map(hole => Spot.hole(Thread { card: 1, hole }))
  stitches = List.filled_by(6, row => Spot.stitch(Cell { row, card: 1 }))
  column = holes + [Spot.twist(1), Spot.pack(1)] + stitches
  expect walk(column[0], :down) == column and walk(stitches[5], :up) == column.reversed()
  expect walk(stitches[2], :right)[2..]
    == [Spot.turn(Move { pack: 0, row: 2 }), Spot.turn(Move { pack: 1, row: 2 })]
  expect walk(:pack(0), :right) == [Spot.pack(0), Spot.pack(1), Spot.pack(2)]
  expect walk(:turn(Move { pack: 1, row: 0 }), :up).size == 1
}

test "a cursor whose spot has gone is at the last that's left" {
  grid = small_workshop()
  expect grid.nearest(:turn(Move { pack: 2, row: 6 })) == Spot.turn(Move { pack: 1, row: 5 })
  expect grid.nearest(:stitch(Cell { row: 1, card: 9 })) == Spot.stitch(Cell { row: 1, card: 2 })
  expect grid.nearest(:twist(1)) == Spot.twist(1)
}
