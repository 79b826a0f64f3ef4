// What a player can see of a message, and of what it points at, in Chromium.
import random
import test_tabs { BoundingBox, BrowserTab, css }
import ../rules/notes { Move, Notes }
import ../rules/numbered/catalog { BeltId, first_belt }
import ../rules/origin { Origin }
import ../rules/play/hint { Hint, next_hint }
import ../rules/play/marking { spots_of_hint, take_hint }
import ../rules/weaving { Cell, Loom }
import ../testing/designing { largest_sketch, link_shown, set_as }
import ../testing/playing { open_touch_tab, reading, stitch, tool, turn }
import ../testing/samples { worn_puzzle }
import ../testing/saving { save_marks, save_sketch }

with test_tabs

data Screen { tab: BrowserTab, width: Int, height: Int }

fn open_touch_screen(address: Str, width: Int, height: Int) -> Screen {
  Screen { tab: open_touch_tab(address, width, height), width, height }
}

fn foot(box: BoundingBox) -> F64 { box.y + box.height }

fn Screen.shows(self, box: BoundingBox) -> Bool {
  0.0 <= box.x and box.x + box.width <= F64(@width) and 0.0 <= box.y and foot(box) <= F64(@height)
}

fn Screen.shows_beside(self, message: BoundingBox, box: BoundingBox) -> Bool {
  @shows(message) and @shows(box) and not box.overlaps(message)
}

// Phones and tablets both ways up, and desks with low windows.
const windows = [
  (320, 568), (390, 664), (568, 320), (844, 390), (932, 330), (768, 1024), (1366, 650),
]

// The first is the spot that the hint would change.
fn lit_by(loom: Loom, hint: Hint) -> List<Text> {
  spots_of_hint(loom, hint).map(spot => css("#{spot.id()}.hinted"))
}

test "on a phone, each hint and the spot that it would change are in sight" {
  set_time_limit(300s)
  (id, count) = each((first_belt, 33), (BeltId { kind: :sash, number: 3 }, 112))
  screen = open_touch_screen("/?belt={id.slug()}", 390, 664)
  (tab, puzzle) = (screen.tab, Origin.numbered(id).puzzle())
  var marks = Notes {}
  for number in 1..=count {
    hint = next_hint(puzzle, marks) else panic("there are that many")
    var wanted: List<Text> = [lit_by(puzzle.belt.loom, hint)[0]]
    if id == first_belt and number == 8 { wanted = ["{turn(3)}.hinted", "{stitch(3, 3)}.hinted"] }
    tab.tap(tool("Hint"))
    panel = tab.bounding_box(css(".hinting"))
    for spot in wanted {
      expect (number, screen.shows_beside(panel, tab.bounding_box(spot))) == (number, true)
    }

    tab.tap("Mark it")
    marks = take_hint(marks, hint)
  }

  expect tab.is_disabled(tool("Hint"))
}

fn Screen.expect_hint_in_sight(self, lit: [Text]) {
  panel = @tab.bounding_box(css(".hinting"))
  boxes = lit.map(spot => @tab.bounding_box(spot))
  expect @shows_beside(panel, boxes[0]) and not @tab.overflows_horizontally(css(".hinting"))

  // The panel is over the board or to its side. Two pixels are allowed for rounding.
  is_over_board = boxes.any(box => box.x + box.width > panel.x)
  room = if is_over_board { panel.y } else { F64(@height) }
  if boxes.all(upper => boxes.all(lower => foot(lower) - upper.y <= room - 2.0)) {
    expect boxes.filter(box => not @shows_beside(panel, box)) == []
  }
}

test "in any window, however it's scrolled, a hint shows its spot, and the rest if they fit" {
  set_time_limit(300s)
  (width, height) = each(windows)
  id = BeltId { kind: :sash, number: width % 100 }
  screen = open_touch_screen("/?belt={id.slug()}", width, height)
  (tab, puzzle) = (screen.tab, Origin.numbered(id).puzzle())
  var right = Notes {}, rng = random.new(u32(width))
  while next_hint(puzzle, right) is some(next) {
    right = take_hint(right, next)
    if rng.below(5) > 0 { continue }

    var marks = copy right
    if rng.below(4) == 0 {
      slip = Move { pack: rng.below(3), row: rng.below(16) }
      marks.turns[slip] = puzzle.answer.plan[slip.pack][slip.row].opposite()
    }

    hint = next_hint(puzzle, marks) else break
    save_marks(tab, id, marks)
    tab.scroll_by(css("main"), 0.0, F64(rng.below(2000) - 1000))
    tab.press("h")
    screen.expect_hint_in_sight(lit_by(puzzle.belt.loom, hint))
    tab.press("h")
  }
}

fn refusal() -> Text { css(".refusal p") }

// Scrolls until a spot's lower edge is this far down the window, or as near as the page allows.
fn Screen.bring(self, spot: Str, to: Int) {
  @tab.scroll_by(css("main"), 0.0, foot(@tab.bounding_box(spot)) - F64(to))
}

test "a refusal is clear of a stitch at the window's foot, and a tap or Escape puts it away" {
  set_time_limit(120s)
  screen = open_touch_screen("/?workshop", 390, 844)
  tab = screen.tab
  _ = set_as(tab, "Heavy")
  screen.bring(stitch(2, 1), 843)
  before = tab.bounding_box(stitch(2, 1))
  expect 842.0 < foot(before) < 844.0
  tab.tap(stitch(2, 1))
  expect reading(tab, stitch(2, 1)) == "white, leaning left"
  expect tab.bounding_box(stitch(2, 1)) == before
  expect screen.shows_beside(tab.bounding_box(refusal()), before)
  tab.tap(refusal())
  expect tab.count(refusal()) == 0 and link_shown(tab).ends_with(".99646165")
  tab.tap(stitch(2, 1))
  expect tab.count(refusal()) == 1
  tab.press("escape")
  expect tab.count(refusal()) == 0 and tab.bounding_box(stitch(2, 1)) == before
}

// An ordinary step would first scroll the whole of its target into the window.
fn Screen.tap_in_place(self, spot: Str) {
  (box, whole) = (@tab.bounding_box(spot), @tab.bounding_box(css("html")))
  @tab.finger_down(css("html"), box.x + box.width / 2.0, box.y + box.height / 2.0 - whole.y)
  @tab.finger_up()
}

// All that a refusal has to leave as it was.
fn Screen.surroundings(self) -> (List<BoundingBox>, Text, List<Text>) {
  (@tab.bounding_boxes(css(".belt, .legend")), link_shown(@tab), @tab.stored_keys(:local))
}

fn Screen.expect_refusal_in_sight(self, cell: Cell) {
  line = @tab.bounding_box(refusal())
  expect @shows(line)
  for row in max(1, cell.row)..=min(16, cell.row + 2) {
    expect (row, @tab.bounding_box(stitch(row, cell.card + 1)).overlaps(line)) == (row, false)
  }
}

test "wherever a stitch is in any window, its refusal is in sight, clear of it, and moves nothing" {
  set_time_limit(300s)
  (width, height) = each(windows)
  screen = open_touch_screen("/?workshop", width, height)
  (tab, sketch) = (screen.tab, largest_sketch())
  save_sketch(tab, sketch)
  tab.tap("Set as a puzzle")
  heavy = worn_puzzle(sketch.draft(), :heavy)
  needed = heavy.belt.loom.cells().filter(cell => {
    var tried = copy heavy
    not tried.touch(cell)
  })

  // The first two leave a part of the stitch outside the window.
  var rng = random.new(u32(width))
  for to in [height + 8, 20, height - 30, height - 70, height - 110, height / 2] {
    for cell in [needed[rng.below(needed.size)], needed[needed.size - 1]] {
      spot = stitch(cell.row + 1, cell.card + 1)
      screen.bring(spot, to)
      before = screen.surroundings()
      screen.tap_in_place(spot)
      expect (to, screen.surroundings()) == (to, before)
      screen.expect_refusal_in_sight(cell)
      if rng.below(2) == 0 { tab.tap(refusal()) } else { tab.press("escape") }
      expect tab.count(refusal()) == 0 and tab.is_focused(spot) and screen.surroundings() == before
    }
  }
}
