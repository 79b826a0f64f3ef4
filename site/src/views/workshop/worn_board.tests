import test_tabs { css, open_tab }
import ../../rules/workshop/sketch { Sketch }
import ../../testing/designing { cloth_shown, link_shown, set_as, set_starting_draft, wear_shown }
import ../../testing/playing {
  open_touch_tab, press_all, reading, stitch, take_all_hints, tallies, tool, wait_for_band,
}
import ../../testing/samples { cloth }

with test_tabs

test "a click wears away one whole stitch, and a friend can restore that belt" {
  set_time_limit(240s)
  tab = set_starting_draft("Heavy")
  expect tab.is_visible("Click a stitch to wear it away, or to make it whole.")
  expect link_shown(tab).ends_with(".99646165")
  var belt = cloth_shown(tab)
  expect belt[1] == "w< r< w< w< w> w> r> w>"
  tab.click(stitch(2, 4))
  belt[1] = "w< r< w< .. w> w> r> w>"
  expect cloth_shown(tab) == belt and wear_shown(tab) == "Heavy: Worn by hand."
  expect not link_shown(tab).ends_with(".99646165")
  tab.click("Copy link")
  expect tab.copied() == tab.value("Link")

  friend = open_tab(link_shown(tab), browser: "friend")
  expect cloth_shown(friend) == belt
  take_all_hints(friend)
  wait_for_band()
  friend.click("Back to the belt")
  expect cloth_shown(friend) == cloth(Sketch.starting().draft())
}

test "a second click gives back the wear's own belt, line and link" {
  tab = set_starting_draft("Heavy")
  tab.double_click(stitch(2, 4))
  expect reading(tab, stitch(2, 4)) == "white, leaning left"
  expect wear_shown(tab) == "Heavy: Much is lost, with a little to spare."
  expect link_shown(tab).ends_with(".99646165")
}

test "a click makes a lost, faded or frayed stitch whole" {
  set_time_limit(120s)
  tab = set_starting_draft("Heavy")
  three = [stitch(1, 1), stitch(1, 8), stitch(5, 2)]
  whole: List<Text> = ["red, leaning left", "red, leaning right", "white, leaning left"]
  expect three.map(it => reading(tab, it)) == ["lost", "faded, leaning right", "white, frayed"]
  for it in three { tab.click(it) }
  expect three.map(it => reading(tab, it)) == whole
  shown = cloth_shown(tab)
  tab.click("Play it")
  expect three.map(it => reading(tab, it)) == whole and cloth_shown(tab) == shown
  expect tallies(tab) == ["0 of 32", "0 of 8"]
}

test "a row can be worn away by keys alone, and the draft is as it was" {
  set_time_limit(120s)
  tab = set_starting_draft("Light")
  tab.press("shift+tab")
  expect tab.is_focused(stitch(1, 1))
  press_all(tab, "down down down down down down right right right")
  press_all(tab, "enter right space right enter right space right enter")
  expect cloth_shown(open_tab(link_shown(tab), browser: "friend"))[6] == ".. .. .. .. .. .. .. .."

  // The draft's own keys do nothing here.
  press_all(tab, "b 2 ctrl+z")
  expect reading(tab, stitch(7, 8)) == "lost"
  tab.click("Back to the draft")
  expect cloth_shown(tab) == cloth(Sketch.starting().draft()) and tab.is_disabled(tool("Undo"))
}

test "the arrows go on from a click, and stop at the belt's edges" {
  tab = set_starting_draft("Heavy")
  tab.click(stitch(2, 7))
  press_all(tab, "up up right right")
  expect tab.is_focused(stitch(1, 8))
  tab.click(stitch(7, 2))
  press_all(tab, "down down left left")
  expect tab.is_focused(stitch(8, 1)) and tab.count(css(".board [tabindex=\"0\"]")) == 1
}

test "a tap works on a phone, and pressing the chosen wear drops it" {
  set_time_limit(120s)
  tab = open_touch_tab("/?workshop", 390, 700)
  _ = set_as(tab, "Bare")
  expect reading(tab, stitch(8, 1)) == "lost"
  tab.tap(stitch(8, 1))
  expect reading(tab, stitch(8, 1)) == "white, leaning left"
  expect not tab.overflows_horizontally(css("html"))
  tab.tap("Bare")
  expect reading(tab, stitch(8, 1)) == "lost" and link_shown(tab).ends_with(".5915435f")
  expect wear_shown(tab) == "Bare: Nothing is left to spare."
}
