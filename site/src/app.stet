import router
import site
import widgets/tooltips
import ./bench { Bench }
import ./catalog { BeltId, first_belt }
import ./stitches { StitchShapes }

const config = site.Config { base: "./" }

live id = BeltId.parse(router.query("belt") else "") else first_belt

view Page() {
  <h1>{@id.title()}</h1>
  <Bench id={@id} key={@id}/>
  <StitchShapes/>
  <tooltips.Tooltips/>
}
