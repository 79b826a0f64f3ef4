// The top of the draft, where each card stands above its column of the belt.
import ../../rules/notes { Thread }
import ../../rules/weaving { Dye, Hole, Loom, Twist }
import ./dye_shape { DyeShape }
import ./packs { PackIcon }

// A card's `foot` has its twist and its pack.
pub view ThreadingFrame(
  loom: Loom,
  hole: view(Thread),
  foot: view(Size) = view(index) {
    <TwistFace twist={loom.cards[index].twist}/>
    <PackIcon emblem={loom.emblems[loom.cards[index].pack]}/>
  },
) {
  <div class="letters" aria-hidden="true">
    for at in Hole.all { <span>{at.letter}</span> }
  </div>
  <div class="threading" role="group" aria-label="Threading">
    for card in 0..loom.cards.size {
      <div class="tablet" role="group" aria-label={describe_card(loom, card)}>
        <span class="card-number">"{card + 1}"</span>
        for at in Hole.all { hole(Thread { card, hole: at }) }
        foot(card)
      </div>
    }
  </div>
}

fn describe_card(loom: Loom, index: Size) -> Text {
  card = loom.cards[index]
  "Card {index + 1}, {loom.pack_name(card.pack)} pack, threaded {card.twist.letter}"
}

pub fn describe_hole(thread: Thread, dye: Dye?) -> Text {
  "Card {thread.card + 1}, hole {thread.hole.letter}: {dye?.label else "blank"}"
}

pub view HoleFace(dye: Dye?) {
  if dye is some(threaded) {
    <span class="hole threaded dye-{threaded.name}"></span>
  } else {
    <span class="hole"></span>
  }
  <DyeShape dye={dye}/>
}

pub view TwistFace(twist: Twist) {
  <span class="twist">{twist.letter}<i class="lean-{twist.slant(:forward).name}"></i></span>
}
