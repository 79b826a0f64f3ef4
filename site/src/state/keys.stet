// The keyboard's commands. The help lists them from here too.
import widgets/shortcuts { Command }
import ../rules/weaving { Turn }
import ./hand_state { hand_state }

// A spool is a position among the toolbar's dyes.
pub type Order = turn(Turn) | spool(Size) | rub_out | hint | undo | redo

pub const commands: List<Command<Order>> = [
  Command { id: :turn(:forward), label: "Turn forward", keys: "f" },
  Command { id: :turn(:back), label: "Turn back", keys: "b" },
  Command { id: :spool(0), label: "Thread the first color", keys: "1" },
  Command { id: :spool(1), label: "Thread the second color", keys: "2" },
  Command { id: :spool(2), label: "Thread the third color", keys: "3" },
  Command { id: :spool(3), label: "Thread the fourth color", keys: "4" },
  Command { id: :spool(4), label: "Thread the fifth color", keys: "5" },
  Command { id: :rub_out, label: "Rub out", keys: "backspace" },
  Command { id: :hint, label: "Hint", keys: "h" },
  Command { id: :undo, label: "Undo", keys: "mod+z" },
  Command { id: :redo, label: "Redo", keys: "mod+shift+z" },
]

// A screen leaves out the handlers of any commands that it has no use for.
pub helper keyboard(hand: hand_state, on.rub_out, on.hint, on.undo, on.redo) {
  var listener = shortcuts.Listener()

  pub fn hear(key: KeyEvent) {
    order = @listener.press(key, commands) else return
    match order {
      :turn(turn) => hand.type_turn(turn)
      :spool(at) => hand.type_spool(at)
      :rub_out => on.rub_out()
      :hint => on.hint()
      :undo => on.undo()
      :redo => on.redo()
    }
  }
}
