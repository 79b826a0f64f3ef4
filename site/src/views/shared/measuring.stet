// Measures what's drawn, for the messages that have to keep clear of what they point at.
import page
import ../../rules/play/scrolling { Span }
import ../../rules/spot { Spot }

// They're in pixels from the window's top left corner, and may be fractions.
pub data Edges { left: F64, right: F64, top: F64, bottom: F64 }

pub fn edges_of(selector: Str) -> Edges {
  box = page.rect(selector) else panic("only what's drawn is measured")
  Edges { left: box.x, right: box.x + box.width, top: box.y, bottom: box.y + box.height }
}

pub fn edges_of_spot(spot: Spot) -> Edges { edges_of("#{spot.id()}") }

// Scrolling is worked out in whole pixels, so this rounds outward.
pub fn Edges.span(self) -> Span {
  Span { top: pixels(@top.floor()), bottom: pixels(@bottom.ceil()) }
}

fn pixels(whole: F64) -> Int { whole.to_int() else panic("a page is of finite height") }
