// The toolbar of a belt that's being played, which adds Start over and Hint.
import icons { Icon }
import ../../rules/notes { Notes }
import ../../rules/weaving { Dye }
import ../../state/game { game }
import ../shared/toolbar { Tool, Toolbar }

pub view Tools(game: game) {
  <Toolbar hand={game.hand} steps={game.steps}>
    <Tool
      label="Start over"
      icon={icons.eraser}
      disabled={game.marks == Notes {}}
      on.click={game.start_over()}
    />
    <button
      class.crowded={game.hand.spools.size == Dye.all.size}
      disabled={game.is_solved}
      aria-pressed={game.hint is not none}
      on.click={game.toggle_hint()}
    >
      <Icon name={icons.lightbulb}/><span class="word">"Hint"</span>
    </button>
  </Toolbar>
}
