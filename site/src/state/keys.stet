// The keyboard's commands. The help lists them from here too.
import widgets/shortcuts { Command }
import ../rules/weaving { Dye, Turn }
import ./game { game }
import ./studio

// A spool is a position among the belt's dyes.
pub type Order = turn(Turn) | spool(Size) | rub_out | hint | undo | redo

pub const commands: List<Command<Order>> = [
  Command { id: :turn(:forward), label: "Turn forward", keys: "f" },
  Command { id: :turn(:back), label: "Turn back", keys: "b" },
  Command { id: :spool(0), label: "Thread the first color", keys: "1" },
  Command { id: :spool(1), label: "Thread the second color", keys: "2" },
  Command { id: :spool(2), label: "Thread the third color", keys: "3" },
  Command { id: :spool(3), label: "Thread the fourth color", keys: "4" },
  Command { id: :spool(4), label: "Thread the fifth color", keys: "5" },
  Command { id: :rub_out, label: "Rub out", keys: "backspace" },
  Command { id: :hint, label: "Hint", keys: "h" },
  Command { id: :undo, label: "Undo", keys: "mod+z" },
  Command { id: :redo, label: "Redo", keys: "mod+shift+z" },
]

pub fn obey(game: game, order: Order) {
  match order {
    :turn(turn) => game.type_turn(turn)
    :spool(at) => game.type_dye(game.dyes.get(at) else return)
    :rub_out => game.rub_out()
    :hint => game.toggle_hint()
    :undo => game.undo_step()
    :redo => game.redo_step()
  }
}

// A draft has nothing to rub out, and needs no hints.
pub fn obey_in_workshop(order: Order) {
  match order {
    :turn(turn) => studio.type_turn(turn)
    :spool(at) => studio.type_dye(Dye.all[at])
    :rub_out | :hint => {}
    :undo => studio.undo_step()
    :redo => studio.redo_step()
  }
}
