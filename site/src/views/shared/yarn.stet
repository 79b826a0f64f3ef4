// The shape of a stitch, as SVG path data. A band has thousands of stitches, and a browser paints
// them far faster as a few long paths than as an element each.
import ../../rules/weaving { Cell, Draft, Dye, Slant }

// A stitch's cell is this many units square.
pub const pitch = 20

pub type Layer = body | shadow | fibers

// A layer of a stitch that lies flat and is centered on the origin. It's a starting point, and
// then the three points of each cubic curve.
table points(layer: Layer) -> List<(F64, F64)> {
  :body   => [(-16.5, 0.0), (-12.0, -9.9), (12.0, -9.9), (16.5, 0.0), (12.0, 9.9), (-12.0, 9.9), (-16.5, 0.0)]
  :shadow => [(-16.5, 0.0), (-12.0, 9.9), (12.0, 9.9), (16.5, 0.0), (10.0, 6.0), (-10.0, 6.0), (-16.5, 0.0)]
  :fibers => [(10.0, -3.2), (3.0, -5.6), (-6.0, -4.6), (-12.0, 0.0), (-4.0, -1.6), (4.0, -1.8), (11.0, 0.0)]
}

// A layer turned clockwise, and drawn about wherever the pen is.
pub fn outline(layer: Layer, degrees: F64) -> Text {
  (sin, cos) = (degrees.to_radians().sin(), degrees.to_radians().cos())
  turned = points(layer).map(((x, y)) => (x * cos - y * sin, x * sin + y * cos))
  var path = "m{offset((0.0, 0.0), turned[0])}"
  for start in 0..turned.size - 1 by 3 {
    path += "c" + turned[start + 1..start + 4].map(point => offset(turned[start], point)).join(" ")
  }

  path
}

fn offset(from: (F64, F64), to: (F64, F64)) -> Text {
  "{(to.0 - from.0).to_fixed(1)} {(to.1 - from.1).to_fixed(1)}"
}

// A stitch of a band that has been given a quarter turn counterclockwise, so that its rows run from
// left to right and its first card is at the bottom.
pub data Laid { x: Int, y: Int, dye: Dye, slant: Slant }

pub fn lay_out(band: Draft, first: Size, end: Size) -> List<Laid> {
  var laid = List<Laid>()
  for row in first..end {
    for card in 0..band.loom.cards.size {
      stitch = band.stitch(Cell { row, card })
      (x, y) = (row * pitch + pitch / 2, (band.loom.cards.size - card) * pitch - pitch / 2)
      laid.push(Laid { x, y, dye: stitch.dye, slant: stitch.slant })
    }
  }

  laid
}

pub fn path_of(stitches: [Laid], layer: Layer) -> Text {
  (left, right) = (outline(layer, -45.0), outline(layer, 45.0))
  stitches.map(it => "M{it.x} {it.y}{if it.slant == :left { left } else { right }}").join("")
}
