// Tells the player what to look at next.
import browser { window }
import ../../rules/play/scrolling { scroll_to_show }
import ../../rules/play/wording { explain_clash, explain_hint }
import ../../rules/spot { Spot }
import ../../state/game { game }
import ../shared/bench_frame { room_for_tray }
import ../shared/measuring { edges_of, edges_of_spot }

pub view Advice(game: game, on.weave) {
  // The hint's panel stays in the window by its styles, so it's the lit spots that have to come.
  task show_lit_spots {
    run while game.hint is not none
    restart on game.hint

    await next_draw()
    scroll_beside_hint(game.hinted_spots)
  }

  <div
    class="advice panel"
    class.clashing={game.hint is none and not game.clashes.is_empty()}
    class.hinting={game.hint is not none}
    role="status"
  >
    if game.is_solved {
      <h3>"Restored"</h3>
      <p>"This is the one draft that could have woven the belt."</p>
      <button class="small primary" on.click={on.weave()}>"Weave the band"</button>
    } else if game.hint is some(hint) {
      <h3>
        if hint is :mistake(_) { "A slip" } else { "Look here" }
      </h3>
      <p>{explain_hint(game.belt, game.notes, hint)}</p>
      <button class="small primary" on.click={game.accept_hint()}>
        if hint is :mistake(_) { "Rub it out" } else { "Mark it" }
      </button>
    } else if game.clashes.first() is some(clash) {
      <h3>{game.clashing_spots.size.with_noun("clash", "clashes")}</h3>
      <p>{explain_clash(game.belt, game.notes, clash)}</p>
    } else if game.marks.turns.is_empty() {
      <h3>"Start with the slants"</h3>
      <p>
        "A stitch that leans like the stroke on its card was turned forward ↓. One that leans the "
        "other way was turned back ↑. Click a row's box once for forward, or twice for back."
      </p>
    } else if game.marks.threads.is_empty() or game.marks.turns.size == game.loom.move_count() {
      <h3>"Now thread the cards"</h3>
      <p>
        "The letter beside a turn is the hole that it brings to the top. Pick up a stitch's color, "
        "and put it in that hole of the card above."
      </p>
    } else {
      <h3>"Cross the gaps"</h3>
      <p>
        "Where a turn is lost, look below it. Only two holes can be on top in a row, and a color "
        "may rule one out. Click the dot in the “top” column to pin the other."
      </p>
    }
  </div>
}

fn scroll_beside_hint(spots: [Spot]) {
  spans = spots.map(spot => edges_of_spot(spot).span())
  room = room_for_tray(edges_of(".hinting"))
  window.scroll_by(top: scroll_to_show(spans, room), behavior: :instant)
}
