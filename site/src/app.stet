import site
import widgets/tooltips
import ./bench { Bench }
import ./chest
import ./masthead { Masthead }
import ./stitches { StitchShapes }

const config = site.Config { base: "./" }

view Page() {
  <Masthead/>
  <Bench id={chest.open_belt} key={chest.open_belt}/>
  <StitchShapes/>
  <tooltips.Tooltips/>
}
