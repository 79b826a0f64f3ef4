// What a player can see of a hint, and of what it points at, in Chromium.
import random
import test_tabs { css }
import ../rules/notes { Move, Notes }
import ../rules/numbered/catalog { BeltId, first_belt }
import ../rules/origin { Origin }
import ../rules/play/hint { Hint, next_hint }
import ../rules/play/marking { spots_of_hint, take_hint }
import ../rules/weaving { Loom }
import ../testing/playing { stitch, tool, turn }
import ../testing/saving { save_marks }
import ../testing/screens { Screen, foot, open_touch_screen, windows }

with test_tabs

// The first is the spot that the hint would change.
fn lit_by(loom: Loom, hint: Hint) -> List<Text> {
  spots_of_hint(loom, hint).map(spot => css("#{spot.id()}.hinted"))
}

test "on a phone, each hint and the spot that it would change are in sight" {
  set_time_limit(300s)
  (id, count) = each((first_belt, 33), (BeltId { kind: :sash, number: 3 }, 112))
  screen = open_touch_screen("/?belt={id.slug()}", 390, 664)
  (tab, puzzle) = (screen.tab, Origin.numbered(id).puzzle())
  var marks = Notes {}
  for number in 1..=count {
    hint = next_hint(puzzle, marks) else panic("there are that many")
    var wanted: List<Text> = [lit_by(puzzle.belt.loom, hint)[0]]
    if id == first_belt and number == 8 { wanted = ["{turn(3)}.hinted", "{stitch(3, 3)}.hinted"] }
    tab.tap(tool("Hint"))
    panel = tab.bounding_box(css(".hinting"))
    for spot in wanted {
      expect (number, screen.shows_beside(panel, tab.bounding_box(spot))) == (number, true)
    }

    tab.tap("Mark it")
    marks = take_hint(marks, hint)
  }

  expect tab.is_disabled(tool("Hint"))
}

fn expect_hint_in_sight(screen: Screen, lit: [Text]) {
  panel = screen.tab.bounding_box(css(".hinting"))
  boxes = lit.map(spot => screen.tab.bounding_box(spot))
  expect screen.shows_beside(panel, boxes[0])
    and not screen.tab.overflows_horizontally(css(".hinting"))

  // The panel is over the board or to its side. Two pixels are allowed for rounding.
  is_over_board = boxes.any(box => box.x + box.width > panel.x)
  room = if is_over_board { panel.y } else { F64(screen.height) }
  if boxes.all(upper => boxes.all(lower => foot(lower) - upper.y <= room - 2.0)) {
    expect boxes.filter(box => not screen.shows_beside(panel, box)) == []
  }
}

test "in any window, however it's scrolled, a hint shows its spot, and the rest if they fit" {
  set_time_limit(300s)
  (width, height) = each(windows)
  id = BeltId { kind: :sash, number: width % 100 }
  screen = open_touch_screen("/?belt={id.slug()}", width, height)
  (tab, puzzle) = (screen.tab, Origin.numbered(id).puzzle())
  var right = Notes {}, rng = random.new(u32(width))
  while next_hint(puzzle, right) is some(next) {
    right = take_hint(right, next)
    if rng.below(5) > 0 { continue }

    var marks = copy right
    if rng.below(4) == 0 {
      slip = Move { pack: rng.below(3), row: rng.below(16) }
      marks.turns[slip] = puzzle.answer.plan[slip.pack][slip.row].opposite()
    }

    hint = next_hint(puzzle, marks) else break
    save_marks(tab, id, marks)
    tab.scroll_by(css("main"), 0.0, F64(rng.below(2000) - 1000))
    tab.press("h")
    expect_hint_in_sight(screen, lit_by(puzzle.belt.loom, hint))
    tab.press("h")
  }
}
