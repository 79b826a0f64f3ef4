// What a player really sees, once the style sheets have had their say. These need `--scripts`.
import colors { Color }
import test_tabs { BoundingBox, BrowserTab, css, open_blank_tab }
import ./catalog { BeltId, Kind }
import ./seeing { Picture, Screenshots, dye_of, lightness, look_at }
import ./wear { unearth }
import ./weaving { Cell, Slant }

with test_tabs, Screenshots = process("../host/screenshots.mjs")

table Screen | width: Int | is_dark: Bool {
  desk       | 1280       | false
  phone      | 360        | true
}

fn open_belt(id: BeltId, screen: Screen) -> BrowserTab {
  tab = open_blank_tab()
  tab.resize(screen.width, 800)
  tab.set_dark_mode(screen.is_dark)
  tab.set_reduced_motion(true)
  tab.visit("/?belt={id.slug()}")
  tab
}

// A player finds a stitch by looking down from its card and across from its turn, so this does too.
fn cell_boxes(tab: BrowserTab) -> Map<Cell, BoundingBox> {
  size = tab.bounding_box(css(".stitch:first-child"))
  cards = tab.bounding_boxes(css(".tablet"))
  var boxes = Map<Cell, BoundingBox>()
  for row, turn in tab.bounding_boxes(css(".plan .pack:last-child .turn")) {
    for card, tablet in cards {
      x = tablet.x + (tablet.width - size.width) / 2.0
      y = turn.y + (turn.height - size.height) / 2.0
      boxes[Cell { row, card }] = BoundingBox { ..size, x, y }
    }
  }

  boxes
}

// Even a faded stitch is lighter than the cloth that it lies on.
fn stitch_slant(picture: Picture, box: BoundingBox) -> Slant? {
  picture.slant_in(box, 0.38, color => lightness(color) > 0.35)
}

test "each stitch is seen in its own place, with just the color and the slant that it has left" {
  set_time_limit(120s)
  (kind, number, screen) =
    each((Kind.sash, 1, Screen.desk), (Kind.girdle, 7, Screen.desk), (Kind.sash, 1, Screen.phone))
  id = BeltId { kind, number }
  belt = unearth(id).belt
  tab = open_belt(id, screen)
  picture = look_at(tab, "worn-{id.slug()}-{screen.name}")
  boxes = cell_boxes(tab)
  expect boxes.size == kind.cards * kind.rows
  for cell, box in boxes {
    expect (cell, dye_of(picture.color_in(box))) == (cell, belt.dyes.get(cell))
    expect (cell, stitch_slant(picture, box)) == (cell, belt.slants.get(cell))
  }
}

test "the stroke on an S card is seen as \\, and on a Z card as /" {
  tab = open_belt(BeltId { kind: :bookmark, number: 1 }, :desk)
  picture = look_at(tab, "strokes")
  strokes = tab.bounding_boxes(css(".twist i"))
    .map(box => { picture.slant_in(box, 0.25, color => lightness(color) < 0.6) })

  expect tab.texts(css(".twist")) == ["S", "S", "S", "Z", "Z", "Z"]
  expect strokes == [:left, :left, :left, :right, :right, :right]
}
