import json
import test_tabs { BrowserTab, css, open_tab, wait }
import ../../rules/numbered/catalog { BeltId, Kind, first_belt }
import ../../rules/numbered/pattern { design }
import ../../rules/weaving { Cell, Dye }
import ../../testing/designing { open_workshop, put_in_pack, set_turns, turns_shown }
import ../../testing/playing {
  advice, drawn, mark_hole, open_band, reach_band, restore_first_belt, start_over,
}
import ../../testing/samples { facts_of, initial, notes_of }
import ../../testing/saving { save_marks_text, saved_marks_text }

with test_tabs

// Reads a drawing's stitches back from its paths, by their centers. Each is a dye's initial and a
// lean. On a band that runs to the right, a stitch that leans left begins below its center.
fn stitches_in(tab: BrowserTab, drawing: Str) -> Map<Text, Text> {
  var found = Map<Text, Text>()
  for dye in Dye.all {
    path = tab.attribute(css("{drawing} .dye-{dye.name} > .layer-body"), "d") else ""
    for stitch in path.split('M') {
      (center, some(shape)) = stitch.cut('m') else continue
      begins_above = shape.words().list()[1].starts_with("-")
      found[center] = "{initial(dye)}{if begins_above { ">" } else { "<" }}"
    }
  }

  found
}

// The first stitches that one of the six cards weaves in a strip of 64 rows.
fn column(tab: BrowserTab, strip: Int, card: Int, rows: Int) -> Text {
  found = stitches_in(tab, ".strip:nth-child({strip})")
  List
    .filled_by(rows, row => {
      found.get("{((strip - 1) * 64 + row) * 20 + 10} {130 - card * 20}") else "lost"
    })
    .join(" ")
}

// How far each strip's cover has been drawn aside.
fn covers(tab: BrowserTab) -> List<Text> {
  [1, 2, 3].map(strip => {
    style = tab.attribute(css(".strip:nth-child({strip}) .cover"), "style") else ""
    style.replace("translate:", "").replace(";", "").trim()
  })
}

test "a restored belt weaves itself, a row at a time" {
  tab = open_tab("/")
  restore_first_belt(tab)
  expect not tab.is_visible("Print the band")
  wait(3s)
  expect tab.is_visible("Print the band") and tab.texts(css(".count")) == ["Row 11 of 192"]
  expect stitches_in(tab, ".scene").size == 11 * 6 and covers(tab) == ["17.19%", "0%", "0%"]
  tab.click("Finish now")
  wait(1s)
  expect tab.texts(css(".count")) == ["Row 192 of 192"]
  expect covers(tab) == ["100%", "100%", "100%"]
  tab.click("Weave again")
  wait(200ms)
  expect tab.texts(css(".count")) == ["Row 2 of 192"]
}

test "the cards in the scene show the row that was just woven" {
  tab = open_band(first_belt)
  for dye in "white gold white gold white red white gold".words() {
    expect drawn(tab, ".scene > svg:first-of-type .uppermost") == "dye-{dye}"
    wait(140ms)
  }
}

test "the band and the charts are the first belt's" {
  tab = open_band(first_belt)
  expected = "w< g< w< g> w< r< w< g< w> r> w> g> w< g> w> r> w<"
  expect column(tab, 1, 1, 17) == expected and column(tab, 3, 1, 17) == expected
  expect column(tab, 2, 5, 4) == "r> w> g> w<"
  expect tab.texts(css(".threading-chart td:nth-child(3)"))
    == ["red", "white", "gold", "white", "S", "sun"]
  expect tab.texts(css(".plan-chart td")).map(word => word[..1].upper_ascii()).join("")
    == "FFFBFFFF"
}

test "every kind of band fills its strips" {
  set_time_limit(120s)
  (kind, repeats, rows) = each((Kind.garter, 9, 216), (Kind.girdle, 6, 168), (Kind.sash, 6, 192))
  tab = open_band(BeltId { kind, number: 1 })
  expect [1, 2, 3].sum(strip => stitches_in(tab, ".strip:nth-child({strip})").size)
    == rows * kind.cards
  expect tab.has_text(css(".recipe"), "Doing that {repeats} times makes these {rows} rows.")
}

test "the band can be left and come back to, and starting over puts it away" {
  tab = open_band(first_belt)
  tab.click("Back to the belt")
  wait(5s)
  expect advice(tab)[0] == "Restored"
  tab.click("Weave the band")
  tab.click("Back to the belt")
  start_over(tab)
  wait(5s)
  expect advice(tab)[0] == "Start with the slants" and not tab.is_visible("Weave the band")
}

test "whatever an unfinished belt's marks are, its band is on offer just if it's in the chest" {
  set_time_limit(120s)
  id = BeltId { kind: :garter, number: 7 }
  facts = facts_of(design(id))
  marks = each(none, some("nonsense"), some("\{}"), some(json.encode(notes_of(facts[1..]))))
  tab = open_tab("/?belt=garter-7")
  save_marks_text(tab, id.slug(), marks)
  tab.store(:local, "chest", `{"slugs":["garter-8","sash-7"]}`)
  wait(2s)
  expect not tab.is_visible("See its band") and not tab.is_visible("Weave the band")

  tab.store(:local, "chest", `{"slugs":["garter-8","garter-7","sash-7"]}`)
  wait(2s)
  tab.click("See its band")
  expect tab.is_visible("Print the band")
  expect tab.texts(css(".plan-chart td"))
    == design(id).plan.flat_map(turns => turns.map(it => "{it.name}"))

  // Looking at the band leaves a second attempt as it was.
  tab.click("Back to the belt")
  expect saved_marks_text(tab, id) == marks and tab.is_visible("See its band")
}

test "undoing the last mark in time calls off the weaving" {
  tab = open_tab("/")
  restore_first_belt(tab)
  tab.click("Undo")
  wait(5s)
  expect tab.count(css(".finale")) == 0
}

test "paper gets the whole band, even in the middle of weaving" {
  tab = open_band(first_belt)
  last_cover = css(".strip:nth-child(3) .cover")
  expect tab.is_visible(last_cover)
  tab.set_printing(true)
  expect tab.is_visible(css(".strip:nth-child(3) .cloth")) and not tab.is_visible(last_cover)
  expect not tab.is_visible("Print the band")
}

const loom_warning = "The picture follows the puzzle's rule, that every turn shows a new hole. On "
  + "a real loom, a change of direction shows the same thread again, so a woven band will look "
  + "different."

test "a weaver is warned about a real loom, on the screen and on paper" {
  set_time_limit(120s)
  tab = open_band(BeltId { kind: :sash, number: 1 })
  expect tab.is_visible(loom_warning)
  tab.set_printing(true)
  expect tab.is_visible(loom_warning)
}

test "with reduced motion, the band is simply there" {
  tab = open_tab("/")
  tab.set_reduced_motion(true)
  reach_band(tab, first_belt)
  expect tab.texts(css(".count")) == ["Row 192 of 192"]
}

test "with three packs, the charts and the turning cards are each card's own" {
  id = BeltId { kind: :sash, number: 1 }
  draft = design(id)
  tab = open_band(id)
  wait(6 * 140ms)
  expect tab.texts(css(".count")) == ["Row 7 of 192"]
  expect tab.texts(css(".threading-chart tr:last-child td")).join(" ")
    == "sun sun moon moon star star star star moon moon sun sun"
  expect tab.texts(css(".plan-chart td"))
    == draft.plan.flat_map(turns => turns.map(it => "{it.name}"))
  for card, dyes in draft.threading {
    for hole, dye in dyes {
      expect drawn(tab, ".threading-chart tr:nth-child({hole + 2}) td:nth-child({card + 2})")
        == "dye-{dye.name}"
    }

    on_top = draft.stitch(Cell { row: 6, card }).dye
    expect drawn(tab, ".scene > svg:nth-of-type({card + 1}) .uppermost") == "dye-{on_top.name}"
  }
}

fn chart_row(tab: BrowserTab, chart: Str, row: Int) -> List<Text> {
  tab.texts(css(".{chart}-chart tr:nth-child({row}) td"))
}

// What a weaver would make of the printed charts and their recipe, in the form that `stitches_in`
// gives. It reads only the page's words, and shares no code with the weaving.
fn weave_from_sheet(tab: BrowserTab, repeats: Int) -> Map<Text, Text> {
  holes = [2, 3, 4, 5].map(row => chart_row(tab, "threading", row))
  (sides, packs) = (chart_row(tab, "threading", 6), chart_row(tab, "threading", 7))
  plan_labels = tab.texts(css(".plan-chart th[scope=\"row\"]"))
  var woven = Map<Text, Text>()
  for card, side in sides {
    plan_row = plan_labels.find(packs[card]) else panic("every pack has a plan")
    plan = chart_row(tab, "plan", plan_row + 1).map(word => word == "forward")
    once = plan + plan.reversed().map(is_forward => not is_forward)
    var top = 3
    for row in 0..repeats * once.size {
      is_forward = once[row % once.size]
      top = (top + (if is_forward { 1 } else { 3 })) % 4
      dye = Dye.from_name(holes[top][card]) else panic("every hole has a dye")
      lean = if is_forward == (side == "S") { "<" } else { ">" }
      woven["{row * 20 + 10} {(sides.size - card) * 20 - 10}"] = "{initial(dye)}{lean}"
    }
  }

  woven
}

fn printed_stitches(tab: BrowserTab) -> Map<Text, Text> {
  var printed = Map<Text, Text>()
  for strip in 1..=3 {
    for center, stitch in stitches_in(tab, ".strip:nth-child({strip})") { printed[center] = stitch }
  }

  printed
}

test "doing what the printed sheet says weaves every stitch of its strips" {
  set_time_limit(120s)
  (kind, repeats) = each((Kind.bookmark, 12), (Kind.garter, 9), (Kind.girdle, 6), (Kind.sash, 6))
  tab = open_band(BeltId { kind, number: 7 })
  expect tab.texts(css(".recipe p")) == [
    "Start with D on top. ↓ is a turn forward, and ↑ a turn back. Weave the plan, and then undo "
      + "its turns from last to first. Doing that {repeats} times makes these "
      + "{2 * repeats * kind.rows} rows. The strips join end to end.",
    loom_warning,
  ]

  printed = printed_stitches(tab)
  expect printed.size == 2 * repeats * kind.rows * kind.cards
  expect printed == weave_from_sheet(tab, repeats)

  // The words were read above, but paper shows only the arrows.
  down = tab.count(css(".plan-chart td.turn-forward path[d*=\"l-7 7-7-7\"]"))
  expect down == tab.texts(css(".plan-chart td")).count(word => word == "forward")
    and down == tab.count(css(".plan-chart td path[d*=\"l-7 7-7-7\"]"))
}

test "the workshop's draft is woven under its own title, with just the packs that have cards" {
  set_time_limit(120s)
  tab = open_workshop()
  tab.click("Weave the band")
  expect tab.texts(css(".finale h2")) == ["Untitled"]
  tab.click("Back to the draft")
  tab.type("Title", "Ash")
  mark_hole(tab, 2, "C", "green")
  put_in_pack(tab, 8, "star")
  tab.click("Remove a row")
  set_turns(tab, "FFBFFFB", pack: "star")
  tab.click("Weave the band")
  expect tab.texts(css(".finale h2")) == ["Ash"] and tab.is_visible(loom_warning)
  expect tab.texts(css(".plan-chart th[scope=\"row\"]")) == ["Row", "sun", "star"]
  expect chart_row(tab, "plan", 3).map(word => word[..1].upper_ascii()).join("") == "FFBFFFB"
  expect chart_row(tab, "threading", 4)[1] == "green"
    and chart_row(tab, "threading", 7)[7] == "star"
  expect printed_stitches(tab) == weave_from_sheet(tab, 15)

  // No key changes the draft from here, and the masthead leads back to it.
  tab.press("ctrl+z")
  tab.click("Workshop")
  expect turns_shown(tab, pack: "star") == "FFBFFFB"
}

test "a band follows another tab's change to the draft, even to a shorter one" {
  set_time_limit(120s)
  tab = open_workshop()
  tab.click("Weave the band")
  tab.click("Finish now")
  other = open_tab("/?workshop")
  for _ in 0..5 { other.click("Add a row") }
  other.click("Remove a card")
  expect tab.has_text(css(".count"), "of 156") and tab.count(css(".scene .card-face")) == 7
}
