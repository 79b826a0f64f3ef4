// What the workshop keeps, beside a plain model of README.md's rules, through sessions of random
// work.
import random
import test_tabs { BrowserTab, css, open_tab }
import ../rules/challenge { code_for }
import ../rules/numbered/catalog { BeltId }
import ../rules/numbered/pattern { design }
import ../rules/puzzle { Puzzle }
import ../rules/weaving { Cell }
import ../rules/workshop/sketch { Sketch }
import ../rules/workshop/wear { Wear }
import ../testing/designing { copy_to_workshop, link_shown, side, wear_shown }
import ../testing/playing { reading, stitch, tool }
import ../testing/samples { worn_puzzle }
import ../testing/saving { save_restored }

with test_tabs

table Source | id: BeltId                            | title: Str {
  bookmark   | BeltId { kind: :bookmark, number: 1 } | "Bookmark no. 1"
  garter     | BeltId { kind: :garter, number: 1 }   | "Garter no. 1"
}

// There are so few drafts that a session often comes back to one by another way.
type Edit = flip | retitle | replace(Source) | press(Wear) | touch
type Action = here(Edit) | in_other_tab(Edit) | undo | redo | reload | leave

type Model {
  mine: Sketch = Sketch.starting(),
  past: List<Sketch> = [],
  future: List<Sketch> = [],
  replaced: (Sketch, Sketch)? = none,  // The last draft that was replaced, and the belt's copy.
  kept: (Wear, Puzzle)? = none,
}

fn Model.setting(self) -> (Wear, Puzzle) {
  if @kept is some((wear, puzzle)) and puzzle.answer == @mine.draft() { return (wear, puzzle) }
  (:heavy, worn_puzzle(@mine.draft(), :heavy))
}

fn Model.edited(self, change: Edit) -> Sketch {
  match change {
    :flip => @mine.changed(:twist(0, if @mine.cards[0].twist == :s { :z } else { :s }))
    :retitle => @mine.changed(:title(if @mine.title == "Mine" { "Ash" } else { "Mine" }))
    :replace(source) => Sketch.of(source.title, design(source.id))
    :press(_) | :touch => @mine
  }
}

fn Model.arrive(edit self) {
  (@past, @future) = ([], [])
  if @replaced is some((draft, belts)) and belts == @mine { @past = [draft] }
}

fn Model.follow(edit self, action: Action) {
  match action {
    :here(:press(wear)) | :in_other_tab(:press(wear)) =>
      @kept = (wear, worn_puzzle(@mine.draft(), wear))
    :here(:touch) | :in_other_tab(:touch) => {
      var setting = @setting()
      if setting.1.touch(Cell { row: 1, card: 3 }) { @kept = setting }
    }
    :here(change) | :in_other_tab(change) => {
      before = replace(edit @mine, @edited(change))
      if change is :replace(_) and before != @mine { @replaced = (before, @mine) }
      if action is :here(:flip | :retitle) {
        @past.push(before)
        @future.clear()
      } else if action is :here(_) or before != @mine {
        @arrive()
      }
    }
    :undo => if @past.pop() is some(earlier) { @future.push(replace(edit @mine, earlier)) }
    :redo => if @future.pop() is some(later) { @past.push(replace(edit @mine, later)) }
    :reload | :leave => @arrive()
  }
}

fn click_in_puzzle(tab: BrowserTab, target: Str) {
  for step in ["Set as a puzzle", target, "Back to the draft"] { tab.click(step) }
}

fn make(tab: BrowserTab, change: Edit) {
  match change {
    :flip => tab.click(side(1))
    :retitle => {
      tab.type("Title", if tab.value("Title") == "Mine" { "Ash" } else { "Mine" })
      tab.focus(side(1))
    }
    :replace(source) => copy_to_workshop(tab, source.id)
    :press(wear) => click_in_puzzle(tab, wear.label)
    :touch => click_in_puzzle(tab, stitch(2, 4))
  }
}

fn work(actions: [Action]) {
  (tab, other) = (open_tab("/?workshop"), open_tab("/?workshop"))
  for source in Source.all { save_restored(tab, source.id) }
  var model = Model {}
  for action in actions {
    match action {
      :here(change) => make(tab, change)
      :in_other_tab(change) => make(other, change)
      :undo => tab.press("ctrl+z")
      :redo => tab.press("ctrl+shift+z")
      :reload => tab.reload()
      :leave => {
        tab.click("Girdle")
        tab.back()
      }
    }

    model.follow(action)
    expect tab.value("Title") == model.mine.title
    expect reading(tab, side(1)) == model.mine.cards[0].twist.letter
    expect tab.count(css(".stitch")) == model.mine.cards.size * model.mine.rows.size
    expect (action, tab.is_disabled(tool("Undo"))) == (action, model.past.is_empty())
    expect (action, tab.is_disabled(tool("Redo"))) == (action, model.future.is_empty())

    (wear, puzzle) = model.setting()
    tab.click("Set as a puzzle")
    expect (action, link_shown(tab))
      == (action, "/?puzzle={code_for(model.mine.title, puzzle.belt)}")
    expect wear_shown(tab).starts_with(wear.label)
    expect tab.is_visible("Worn by hand.") == (puzzle.belt != worn_puzzle(puzzle.answer, wear).belt)
    tab.click("Back to the draft")
  }
}

// A few long sessions cost far less than many generated ones, since each has to open the page.
test "the draft, its Undo and its puzzle are those of a plain model, through random work" {
  set_time_limit(600s)
  var rng = random.new(each(1, 2, 3))
  edits = [Edit.flip, :flip, :retitle, :replace(:bookmark), :replace(:garter), :touch, :touch][..]
    + Wear.all.map(wear => Edit.press(wear))
  actions = edits.flat_map(it => [Action.here(it), :in_other_tab(it)])
    + [Action.undo, :undo, :redo, :reload, :leave].flat_map(it => [it; 3])
  work(List.filled_by(70, _ => actions[rng.below(actions.size)]))
}
