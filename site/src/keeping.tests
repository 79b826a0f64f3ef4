// What the workshop keeps, beside a plain model of README.md's rules, through sessions of random
// work.
import random
import test_tabs { BrowserTab, css, open_tab }
import ./catalog { BeltId }
import ./designing { side }
import ./pattern { design }
import ./playing { reading, save_restored, tool }
import ./sketch { Sketch }

with test_tabs

table Source | id: BeltId                            | title: Str {
  bookmark   | BeltId { kind: :bookmark, number: 1 } | "Bookmark no. 1"
  garter     | BeltId { kind: :garter, number: 1 }   | "Garter no. 1"
}

// There are so few drafts that a session often comes back to one by another way.
type Edit = flip | retitle | replace(Source)
type Action = here(Edit) | in_other_tab(Edit) | undo | redo | reload | leave

type Model {
  mine: Sketch = Sketch.starting(),
  past: List<Sketch> = [],
  future: List<Sketch> = [],
  replaced: (Sketch, Sketch)? = none,  // The last draft that was replaced, and the belt's copy.
}

fn Model.edited(self, change: Edit) -> Sketch {
  match change {
    :flip => @mine.changed(:twist(0, if @mine.cards[0].twist == :s { :z } else { :s }))
    :retitle => @mine.changed(:title(if @mine.title == "Mine" { "Ash" } else { "Mine" }))
    :replace(source) => Sketch.of(source.title, design(source.id))
  }
}

fn Model.arrive(edit self) {
  (@past, @future) = ([], [])
  if @replaced is some((draft, belts)) and belts == @mine { @past = [draft] }
}

fn Model.follow(edit self, action: Action) {
  match action {
    :here(change) | :in_other_tab(change) => {
      before = replace(edit @mine, @edited(change))
      if change is :replace(_) and before != @mine { @replaced = (before, @mine) }
      if action is :here(:flip | :retitle) {
        @past.push(before)
        @future.clear()
      } else if action is :here(_) or before != @mine {
        @arrive()
      }
    }
    :undo => if @past.pop() is some(earlier) { @future.push(replace(edit @mine, earlier)) }
    :redo => if @future.pop() is some(later) { @past.push(replace(edit @mine, later)) }
    :reload | :leave => @arrive()
  }
}

fn make(tab: BrowserTab, change: Edit) {
  match change {
    :flip => tab.click(side(1))
    :retitle => {
      tab.type("Title", if tab.value("Title") == "Mine" { "Ash" } else { "Mine" })
      tab.focus(side(1))
    }
    :replace(source) => {
      tab.visit("/?belt={source.id.slug()}")
      for step in ["Weave the band", "Open in the workshop", "Replace it"] { tab.click(step) }
    }
  }
}

fn work(actions: [Action]) {
  (tab, other) = (open_tab("/?workshop"), open_tab("/?workshop"))
  for source in Source.all { save_restored(tab, source.id) }
  var model = Model {}
  for action in actions {
    match action {
      :here(change) => make(tab, change)
      :in_other_tab(change) => make(other, change)
      :undo => tab.press("ctrl+z")
      :redo => tab.press("ctrl+shift+z")
      :reload => tab.reload()
      :leave => {
        tab.click("Girdle")
        tab.back()
      }
    }

    model.follow(action)
    expect tab.value("Title") == model.mine.title
    expect reading(tab, side(1)) == model.mine.cards[0].twist.letter
    expect tab.count(css(".stitch")) == model.mine.cards.size * model.mine.rows.size
    expect (action, tab.is_disabled(tool("Undo"))) == (action, model.past.is_empty())
    expect (action, tab.is_disabled(tool("Redo"))) == (action, model.future.is_empty())
  }
}

// A few long sessions cost far less than many generated ones, since each has to open the page.
test "the draft and its Undo are those of a plain model, through a session of random work" {
  set_time_limit(240s)
  var rng = random.new(each(1, 2, 3))
  edits = [Edit.flip, :flip, :retitle, :replace(:bookmark), :replace(:garter)]
  actions = edits.flat_map(it => [Action.here(it), :in_other_tab(it)])
    + [:undo, :undo, :undo, :undo, :redo, :redo, :reload, :reload, :leave, :leave]
  work(List.filled_by(60, _ => actions[rng.below(actions.size)]))
}
