// The work on one belt.
import widgets/shortcuts
import ./advice { Advice, Progress }
import ./board { Board }
import ./catalog { BeltId }
import ./game { game }
import ./inspector { Inspector }
import ./keys { commands, obey }
import ./tools { Tools }

pub view Bench(id: BeltId) {
  live work = game(id)
  var listener = shortcuts.Listener()

  <div
    class="bench"
    on.keydown={
      if @listener.press(event, commands(@work.dyes)) is some(order) { obey(@work, order) }
    }
  >
    <div class="tray dark">
      <Tools game={@work}/>
      <Board game={@work}/>
    </div>
    <aside>
      <Progress game={@work}/>
      <Advice game={@work}/>
      <Inspector game={@work}/>
    </aside>
  </div>
}
