// What a player really sees, once the style sheets have had their say. These need `--scripts`.
import test_tabs { BoundingBox, BrowserTab, css, open_blank_tab }
import ../rules/band { lengthen }
import ../rules/notes { Fact, Move, Thread }
import ../rules/numbered/aging { unearth }
import ../rules/numbered/catalog { BeltId, Kind, first_belt }
import ../rules/numbered/pattern { design }
import ../rules/weaving { Cell, Dye, Slant }
import ../testing/designing { largest_sketch }
import ../testing/playing { reach_band, stitch }
import ../testing/samples { facts_of, notes_of, worn_puzzle }
import ../testing/saving { save_marks, save_restored, save_shapes_on, save_sketch }
import ../testing/seeing { Picture, Screenshots, difference, dye_of, lightness, look_at }

with test_tabs, Screenshots = process("../../host/screenshots.mjs")

table Screen | width: Int | is_dark: Bool {
  desk       | 1280       | false
  phone      | 360        | true
}

fn open_belt(id: BeltId, screen: Screen) -> BrowserTab {
  tab = open_blank_tab()
  tab.resize(screen.width, 800)
  tab.set_dark_mode(screen.is_dark)
  tab.set_reduced_motion(true)
  tab.visit("/?belt={id.slug()}")
  tab
}

// A player finds a stitch by looking down from its card and across from its turn, so this does too.
fn cell_boxes(tab: BrowserTab) -> Map<Cell, BoundingBox> {
  size = tab.bounding_box(css(".stitch:first-child"))
  cards = tab.bounding_boxes(css(".tablet"))
  var boxes = Map<Cell, BoundingBox>()
  for row, turn in tab.bounding_boxes(css(".plan .pack:last-child .turn")) {
    for card, tablet in cards {
      x = tablet.x + (tablet.width - size.width) / 2.0
      y = turn.y + (turn.height - size.height) / 2.0
      boxes[Cell { row, card }] = BoundingBox { ..size, x, y }
    }
  }

  boxes
}

// Even a faded stitch is lighter than the cloth that it lies on.
fn stitch_slant(picture: Picture, box: BoundingBox) -> Slant? {
  picture.slant_in(box, 0.38, color => lightness(color) > 0.35)
}

test "each stitch is seen in its own place, with just the color and the slant that it has left" {
  set_time_limit(120s)
  (kind, number, screen) =
    each((Kind.sash, 1, Screen.desk), (Kind.girdle, 7, Screen.desk), (Kind.sash, 1, Screen.phone))
  id = BeltId { kind, number }
  belt = unearth(id).belt
  tab = open_belt(id, screen)
  picture = look_at(tab, "worn-{id.slug()}-{screen.name}")
  boxes = cell_boxes(tab)
  expect boxes.size == kind.cards * kind.rows
  for cell, box in boxes {
    expect (cell, dye_of(picture.color_in(box))) == (cell, belt.dyes.get(cell))
    expect (cell, stitch_slant(picture, box)) == (cell, belt.slants.get(cell))
  }
}

test "the stroke on an S card is seen as \\, and on a Z card as /" {
  tab = open_belt(first_belt, :desk)
  picture = look_at(tab, "strokes")
  strokes = tab.bounding_boxes(css(".twist i"))
    .map(box => { picture.slant_in(box, 0.25, color => lightness(color) < 0.6) })

  expect tab.texts(css(".twist")) == ["S", "S", "S", "Z", "Z", "Z"]
  expect strokes == [:left, :left, :left, :right, :right, :right]
}

fn open_first_belt_with(marks: [Fact]) -> BrowserTab {
  tab = open_belt(first_belt, :desk)
  save_marks(tab, first_belt, notes_of(marks))
  tab
}

// No belt has all five dyes, but saved marks can.
fn open_with_every_dye() -> BrowserTab {
  open_first_belt_with(Dye.all.map(dye => Fact.thread(Thread { card: Int(dye), hole: :b }, dye)))
}

test "every dye looks like its name, and unlike each of the others" {
  tab = open_with_every_dye()
  picture = look_at(tab, "dyes")
  seen = tab.bounding_boxes(css(".threaded")).map(box => picture.color_in(box))
  expect seen.map(color => dye_of(color)) == Dye.all.map(dye => some(dye))
  for at, color in seen {
    expect seen[..at].all(other => difference(color, other) > 0.15)
  }
}

test "every dye has a shape of its own, which stands out from it" {
  tab = open_with_every_dye()
  plain = look_at(tab, "without-shapes")
  tab.click("Shapes for colors")
  shaped = look_at(tab, "with-shapes")
  outlines = Dye.all.filter_map(dye => tab.attribute(css(".threading .dye-{dye.name} path"), "d"))
  expect Set.of(outlines).size == Dye.all.size
  shapes = tab.bounding_boxes(css(".threading .shape"))
  expect shapes.size == Dye.all.size
  for box in shapes {
    expect (lightness(shaped.color_in(box)) - lightness(plain.color_in(box))).abs() > 0.3
  }
}

test "a spool looks like the dye that it threads" {
  id = BeltId { kind: each(Kind.sash, Kind.girdle), number: 7 }
  tab = open_belt(id, :desk)
  picture = look_at(tab, "spools-{id.slug()}")
  dyes = unearth(id).belt.surviving_dyes()
  expect tab.count(css(".spool")) == dyes.size
  for dye in dyes {
    expect dye_of(picture.color_in(tab.bounding_box("Pick up {dye.label}"))) == dye
  }
}

test "a mend is seen to lean as the player's turn would weave it" {
  tab = open_first_belt_with([
    :turn(Move { pack: 0, row: 0 }, :forward),
    :turn(Move { pack: 0, row: 1 }, :back),
    :thread(Thread { card: 1, hole: :d }, :gold),
    :thread(Thread { card: 4, hole: :d }, :red),
  ])
  picture = look_at(tab, "mends")
  boxes = cell_boxes(tab)

  // Row 2 is lost. Four of its cards have only a chalk line, and two have a dye as well.
  row = List.filled_by(6, card => boxes[Cell { row: 1, card }])
  expect row.map(box => picture.slant_in(box, 0.25, color => lightness(color) > 0.35))
    == [:right, :right, :right, :left, :left, :left]
  expect row.map(box => dye_of(picture.color_in(box))) == [none, :gold, none, none, :red, none]
}

// How much of a box is lighter than the cloth and its weft.
fn share_lit(picture: Picture, box: BoundingBox) -> F64 {
  picture.share_in(box, color => lightness(color) > 0.45)
}

test "with shapes on, a mend keeps its slant, and is seen to be far slighter than a whole stitch" {
  set_time_limit(120s)
  screen = each(Screen.all)
  id = BeltId { kind: :sash, number: 1 }
  puzzle = unearth(id)
  tab = open_belt(id, screen)
  save_marks(tab, id, notes_of(facts_of(puzzle.answer)[1..]))
  save_shapes_on(tab)
  picture = look_at(tab, "shaped-mends-{screen.name}")
  var mends = List<F64>(), whole = List<F64>()
  for cell, box in cell_boxes(tab) {
    (dye, slant) = (puzzle.belt.dyes.get(cell), puzzle.belt.slants.get(cell))
    if dye is not none and slant is not none { whole.push(share_lit(picture, box)) }
    if dye is not none or slant is not none or cell.card == 0 { continue }
    mends.push(share_lit(picture, box))

    // The shape is in the middle, and the mend runs on beyond it toward a corner.
    woven = puzzle.answer.stitch(cell)
    across = box.width * (if woven.slant == :left { 0.28 } else { -0.28 })
    tip = BoundingBox { ..box, x: box.x + across, y: box.y + box.height * 0.28 }
    expect (cell, dye_of(picture.color_in(tip))) == (cell, some(woven.dye))
  }

  expect (mends.max() else panic("it has mends")) * 1.5 < (whole.min() else panic("some are whole"))
}

test "a shape stands out from a mend of any color, on a lost stitch and on a frayed one" {
  set_time_limit(120s)
  dye = each(Dye.all)
  facts = facts_of(design(first_belt)) + [Fact.thread(Thread { card: 2, hole: :b }, dye)]
  tab = open_first_belt_with(facts[1..])
  save_shapes_on(tab)
  picture = look_at(tab, "shape-on-{dye.name}")

  // These are card 3's stitches in rows 2 and 8. Its mend crosses each shape's upper left corner.
  for at in [9, 45] {
    shape = tab.bounding_box(css(".stitch:nth-child({at}) .shape"))
    corner = BoundingBox {
      ..shape,
      x: shape.x - shape.width * 0.42,
      y: shape.y - shape.height * 0.42,
    }

    expect difference(picture.color_in(shape), picture.color_in(corner)) > 0.3
  }
}

test "however the card in hand is turned, each shape is upright and clear of its letter" {
  set_time_limit(120s)
  tab = open_first_belt_with(facts_of(design(first_belt))[..31])
  save_shapes_on(tab)
  for row in 1..=4 {
    tab.focus(stitch(row + 3, 1))
    picture = look_at(tab, "in-hand-{row}")
    letters = tab.bounding_boxes(css(".inspector text"))
    shapes = tab.bounding_boxes(css(".inspector .eye path"))
    expect shapes.size == 4 and shapes[0].width > 3.0 * shapes[0].height
    for at, shape in shapes {
      expect shape.y >= letters[at].y + letters[at].height
      beside = BoundingBox { ..shape, x: shape.x + shape.width * 0.8 }
      expect dye_of(picture.color_in(beside)) == design(first_belt).threading[0][at]
      expect difference(picture.color_in(shape), picture.color_in(beside)) > 0.3
    }
  }
}

test "a restored belt is seen whole" {
  id = BeltId { kind: :girdle, number: 7 }
  draft = design(id)
  tab = open_belt(id, :desk)
  save_restored(tab, id)
  picture = look_at(tab, "restored")
  for cell, box in cell_boxes(tab) {
    expect (cell, dye_of(picture.color_in(box))) == (cell, some(draft.stitch(cell).dye))
    expect (cell, stitch_slant(picture, box)) == (cell, some(draft.stitch(cell).slant))
  }
}

test "with print styles, the strips and the threading are seen as the draft has them" {
  set_time_limit(120s)
  id = BeltId { kind: :girdle, number: 7 }
  band = lengthen(design(id), 6)
  tab = open_belt(id, :desk)
  reach_band(tab, id)
  tab.set_printing(true)
  picture = look_at(tab, "printed")
  strips = tab.bounding_boxes(css(".strip .cloth"))
  expect strips.size == 3
  length = band.loom.row_count / 3
  for cell in band.loom.cells() {
    // The band lies on its side, with its first card at the bottom, so \ is seen as /.
    strip = strips[cell.row / length]
    side = strip.width / F64(length)
    x = strip.x + side * F64(cell.row % length)
    y = strip.y + strip.height / 2.0 + side * F64(id.kind.cards / 2 - 1 - cell.card)
    box = BoundingBox { x, y, width: side, height: side }
    turned = if band.stitch(cell).slant == :left { Slant.right } else { Slant.left }
    expect (cell, dye_of(picture.color_in(box))) == (cell, some(band.stitch(cell).dye))
    expect (cell, stitch_slant(picture, box)) == (cell, some(turned))
  }

  swatches = tab.bounding_boxes(css(".swatch")).map(box => dye_of(picture.color_in(box)))
  expect swatches == [0, 1, 2, 3].flat_map(hole => band.threading.map(dyes => some(dyes[hole])))
}

test "the workshop's cloth, and then its worn belt, are seen as the draft has them" {
  set_time_limit(120s)
  screen = each(Screen.all)
  sketch = largest_sketch().changed(:row_count(9))
  tab = open_belt(first_belt, screen)
  save_sketch(tab, sketch)
  tab.click("Workshop")
  cloth = look_at(tab, "workshop-{screen.name}")
  expect cell_boxes(tab).size == 12 * 9
  for cell, box in cell_boxes(tab) {
    woven = sketch.draft().stitch(cell)
    expect (cell, dye_of(cloth.color_in(box))) == (cell, some(woven.dye))
    expect (cell, stitch_slant(cloth, box)) == (cell, some(woven.slant))
  }

  belt = worn_puzzle(sketch.draft(), :heavy).belt
  for step in ["Set as a puzzle", "Play it"] {
    tab.click(step)
    picture = look_at(tab, "{step[..3]}-{screen.name}")
    for cell, box in cell_boxes(tab) {
      expect (cell, dye_of(picture.color_in(box))) == (cell, belt.dyes.get(cell))
      expect (cell, stitch_slant(picture, box)) == (cell, belt.slants.get(cell))
    }
  }
}
