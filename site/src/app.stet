import router
import site
import ./board { Board }
import ./catalog { BeltId, first_belt }
import ./stitches { StitchShapes }
import ./wear { unearth }

const config = site.Config { base: "./" }

live id = BeltId.parse(router.query("belt") else "") else first_belt
live puzzle = unearth(@id)

view Page() {
  <main class="workshop">
    <h1>{@id.title()}</h1>
    <div class="tray"><Board belt={@puzzle.belt}/></div>
    <StitchShapes/>
  </main>
}
