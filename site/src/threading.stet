// The top of the draft, where each card stands above its column of the belt.
import ./game { game }
import ./notes { Thread }
import ./packs { PackIcon }
import ./signs { Sign }
import ./spot_button { SpotButton }
import ./weaving { Hole, Loom }

pub view Threading(game: game) {
  <div class="letters" aria-hidden="true">
    for hole in Hole.all { <span>{hole.letter}</span> }
  </div>
  <div class="threading" role="group" aria-label="Threading">
    for index, card in game.loom.cards key index {
      <div class="tablet" role="group" aria-label={describe_card(game.loom, index)}>
        <span class="card-number">"{index + 1}"</span>
        for hole in Hole.all {
          <HoleButton game={game} thread={Thread { card: index, hole }}/>
        }
        <span class="twist">
          {card.twist.letter}<i class="lean-{card.twist.slant(:forward).name}"></i>
        </span>
        <PackIcon emblem={game.loom.emblems[card.pack]}/>
      </div>
    }
  </div>
}

fn describe_card(loom: Loom, index: Size) -> Text {
  card = loom.cards[index]
  "Card {index + 1}, {loom.pack_name(card.pack)} pack, threaded {card.twist.letter}"
}

view HoleButton(game: game, thread: Thread) {
  live dye = game.marks.threads.get(thread)

  <SpotButton
    game={game}
    spot={:thread(thread)}
    aria-label="Card {thread.card + 1}, hole {thread.hole.letter}: {@dye?.label else "blank"}"
  >
    if @dye is some(dye) {
      <span class="hole threaded dye-{dye.name}"></span>
    } else {
      <span class="hole"></span>
    }
    <Sign dye={@dye}/>
  </SpotButton>
}
