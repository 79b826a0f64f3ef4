import site
import widgets/tooltips
import ./bench { Bench }
import ./chest
import ./masthead { Masthead }
import ./stitches { StitchShapes }

const config = site.Config { base: "./" }

view Page() {
  <Bench id={chest.open_belt} key={chest.open_belt}><Masthead/></Bench>
  <StitchShapes/>
  <tooltips.Tooltips/>
}
