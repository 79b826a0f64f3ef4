// The work on one belt.
import ./advice { Advice, Progress }
import ./board { Board }
import ./catalog { BeltId }
import ./game { game }
import ./tools { Tools }

pub view Bench(id: BeltId) {
  live work = game(id)

  <div class="bench">
    <div class="tray dark">
      <Tools game={@work}/>
      <Board game={@work}/>
    </div>
    <aside>
      <Progress game={@work}/>
      <Advice game={@work}/>
    </aside>
  </div>
}
