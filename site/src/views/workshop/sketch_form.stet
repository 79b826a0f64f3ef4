// The draft's title, and how many cards and rows it has.
import icons { Icon }
import ../../rules/workshop/sketch { CardCount, RowCount, shown_title }
import ../../state/my_draft

pub view SketchForm() {
  live cards = my_draft.sketch.cards.size
  live rows = my_draft.sketch.rows.size

  <div class="form panel">
    <label>
      "Title"
      <input
        placeholder={shown_title("")}
        autocomplete="off"
        value={my_draft.sketch.title[..]}
        on.input={my_draft.type_title(value)}
        on.blur={my_draft.stop_typing()}
      />
    </label>
    <Stepper
      noun="card"
      count={@cards}
      is_least={CardCount.of(@cards - 1) is none}
      is_most={CardCount.of(@cards + 1) is none}
      on.step={my_draft.make(:card_count(CardCount.of(@cards + value) else return))}
    />
    <Stepper
      noun="row"
      count={@rows}
      is_least={RowCount.of(@rows - 1) is none}
      is_most={RowCount.of(@rows + 1) is none}
      on.step={my_draft.make(:row_count(RowCount.of(@rows + value) else return))}
    />
  </div>
}

view Stepper(noun: Str, count: Int, is_least: Bool, is_most: Bool, on.step: Int) {
  <div class="stepper">
    <button
      class="ghost icon"
      aria-label="Remove a {noun}"
      disabled={is_least}
      on.click={on.step(-1)}
    >
      <Icon name={icons.minus}/>
    </button>
    <output>"{count} {noun}s"</output>
    <button class="ghost icon" aria-label="Add a {noun}" disabled={is_most} on.click={on.step(1)}>
      <Icon name={icons.plus}/>
    </button>
  </div>
}
