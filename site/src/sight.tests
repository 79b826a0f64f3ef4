// What a player can see of a message, and of what it points at, in Chromium.
import test_tabs { BoundingBox, BrowserTab, css, open_blank_tab }
import ./catalog { BeltId, first_belt }
import ./cursor { spot_id }
import ./hint { next_hint }
import ./marking { spots_of_hint, take_hint }
import ./notes { Notes }
import ./origin { Origin }
import ./playing { stitch, tool, turn }

with test_tabs

data Screen { tab: BrowserTab, width: Int, height: Int }

fn open_touch_screen(address: Str, width: Int, height: Int) -> Screen {
  tab = open_blank_tab()
  tab.resize(width, height)
  tab.add_touch_screen()
  tab.visit(address)
  Screen { tab, width, height }
}

fn foot(box: BoundingBox) -> F64 { box.y + box.height }

fn Screen.shows(self, box: BoundingBox) -> Bool {
  0.0 <= box.x and box.x + box.width <= F64(@width) and 0.0 <= box.y and foot(box) <= F64(@height)
}

fn Screen.shows_beside(self, message: BoundingBox, box: BoundingBox) -> Bool {
  @shows(message) and @shows(box) and not box.overlaps(message)
}

test "on a phone, each hint and the spot that it would change are in sight" {
  set_time_limit(300s)
  (id, count) = each((first_belt, 33), (BeltId { kind: :sash, number: 3 }, 112))
  screen = open_touch_screen("/?belt={id.slug()}", 390, 664)
  (tab, puzzle) = (screen.tab, Origin.numbered(id).puzzle())
  var marks = Notes {}
  for number in 1..=count {
    hint = next_hint(puzzle, marks) else panic("there are that many")
    var wanted: List<Text> = [
      css("#{spot_id(puzzle.belt.loom, spots_of_hint(puzzle.belt.loom, hint)[0])}"),
    ]
    if id == first_belt and number == 8 { wanted = [turn(3), stitch(3, 3)] }
    tab.tap(tool("Hint"))
    panel = tab.bounding_box(css(".hinting"))
    for spot in wanted {
      expect (number, screen.shows_beside(panel, tab.bounding_box("{spot}.hinted")))
        == (number, true)
    }

    tab.tap("Mark it")
    marks = take_hint(marks, hint)
  }

  expect tab.is_disabled(tool("Hint"))
}
