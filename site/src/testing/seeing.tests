// Reads colors and slants from the pixels that Chromium paints, as a player's eye would. Nothing
// here knows the page's classes or its color codes.
import colors { Color }
import test_tabs { BoundingBox, BrowserTab }
import ../rules/weaving { Dye, Slant }
import ../state/saved_marks { read }

pub data Picture { width: Int, rgb: List<u8> }

pub port Screenshots {
  read(name: Str) -> Picture
}

// Tests run side by side, so each needs its own name.
pub fn look_at(tab: BrowserTab, name: Str) -> Picture {
  tab.screenshot(name, whole_page: true)
  Screenshots.read(name)
}

// The point that's these fractions of a box's size to the right of its middle, and below it.
fn point_in(box: BoundingBox, right: F64, down: F64) -> (Int, Int) {
  (x, y) = (box.x + box.width * (0.5 + right), box.y + box.height * (0.5 + down))
  (x.floor().to_int_clamped(0, 9999), y.floor().to_int_clamped(0, 9999))
}

fn Picture.pixel(self, point: (Int, Int)) -> Color {
  at = (point.1 * @width + point.0) * 3
  colors.rgb(@rgb[at], @rgb[at + 1], @rgb[at + 2])
}

// The commonest color about the middle of a box, which passes over a fiber or a highlight.
pub fn Picture.color_in(self, box: BoundingBox) -> Color {
  (x, y) = point_in(box, 0.0, 0.0)
  patch = List.filled_by(9, at => @pixel((x + at % 3 - 1, y + at / 3 - 1)))
  patch.max_by(color => patch.count(other => other == color)) else panic("a patch isn't empty")
}

// The fraction of a box that has such a color.
pub fn Picture.share_in(self, box: BoundingBox, is_such: fn(Color) -> Bool) -> F64 {
  steps = List.filled_by(15, at => F64(at - 7) / 16.0)
  found = steps.sum(down => steps.count(right => is_such(@pixel(point_in(box, right, down)))))
  F64(found) / F64(steps.size * steps.size)
}

pub fn lightness(color: Color) -> F64 { color.to_oklab().0 }

// How different two colors look, where 0.02 is barely noticeable and black to white is 1.
pub fn difference(one: Color, other: Color) -> F64 {
  (a, b) = (one.to_oklab(), other.to_oklab())
  (a.0 - b.0).hypot((a.1 - b.1).hypot(a.2 - b.2))
}

// What anyone would call a color, if it's one of the dyes' names.
pub fn dye_of(color: Color) -> Dye? {
  (light, a, b) = color.to_oklab()
  (chroma, hue) = (a.hypot(b), b.atan2(a).to_degrees())
  if light > 0.8 and chroma < 0.04 { return :white }
  if light < 0.45 or chroma < 0.08 { return none }
  if 15.0 < hue < 40.0 { return :red }
  if 70.0 < hue < 100.0 { return :gold }
  if 135.0 < hue < 170.0 { return :green }
  if -120.0 < hue < -85.0 { return :blue }
  none
}

// Left is \ and right is /. A shape leans if it runs unbroken along just one diagonal of its box.
// `reach` is how far from the middle to follow it, as a fraction of the box.
pub fn Picture.slant_in(self, box: BoundingBox, reach: F64, is_shape: fn(Color) -> Bool) -> Slant? {
  var falls = true, rises = true
  for step in -16..=16 {
    along = reach * F64(step) / 16.0
    falls = falls and is_shape(@pixel(point_in(box, along, along)))
    rises = rises and is_shape(@pixel(point_in(box, along, -along)))
  }

  if falls == rises { none } else if falls { :left } else { :right }
}
