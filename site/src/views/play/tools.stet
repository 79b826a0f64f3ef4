// The toolbar of a belt that's being played, which adds Start over and Hint.
import icons { Icon }
import ../../rules/notes { Notes }
import ../../rules/weaving { Dye }
import ../../state/game { game }
import ../shared/toolbar { Tool, Toolbar }

pub view Tools(game: game) {
  <Toolbar
    dyes={game.dyes}
    brush={game.brush}
    can_undo={game.can_undo}
    can_redo={game.can_redo}
    on.pick_up={game.pick_up(value)}
    on.undo={game.undo_step()}
    on.redo={game.redo_step()}
  >
    <Tool
      label="Start over"
      icon={icons.eraser}
      disabled={game.marks == Notes {}}
      on.click={game.start_over()}
    />
    <button
      class.crowded={game.dyes.size == Dye.all.size}
      disabled={game.is_solved}
      aria-pressed={game.hint is not none}
      on.click={game.toggle_hint()}
    >
      <Icon name={icons.lightbulb}/><span class="word">"Hint"</span>
    </button>
  </Toolbar>
}
