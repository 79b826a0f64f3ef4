// The keyboard's commands. The help lists them from here too.
import widgets/shortcuts { Command }
import ./cursor { Direction }
import ./game { game }
import ./weaving { Dye, Turn }

pub type Order = turn(Turn) | dye(Dye) | rub_out | hint | undo | redo

pub fn commands(dyes: [Dye]) -> List<Command<Order>> {
  digits: List<shortcuts.Keys> = ["1", "2", "3", "4", "5"]
  List.filled_by(dyes.size, at => {
    Command { id: Order.dye(dyes[at]), label: "Thread {dyes[at].label}", keys: digits[at] }
  })
    + [
      Command { id: Order.turn(:forward), label: "Turn forward", keys: "f" },
      Command { id: Order.turn(:back), label: "Turn back", keys: "b" },
      Command { id: Order.rub_out, label: "Rub out", keys: "backspace" },
      Command { id: Order.hint, label: "Hint", keys: "h" },
      Command { id: Order.undo, label: "Undo", keys: "mod+z" },
      Command { id: Order.redo, label: "Redo", keys: "mod+shift+z" },
    ]
}

pub fn obey(game: game, order: Order) {
  match order {
    :turn(turn) => game.type_turn(turn)
    :dye(dye) => game.type_dye(dye)
    :rub_out => game.rub_out()
    :hint => game.toggle_hint()
    :undo => game.undo_step()
    :redo => game.redo_step()
  }
}

pub fn arrow(key: Str) -> Direction? {
  Direction.from_name((try key.strip_prefix("Arrow")).lower_ascii())
}
