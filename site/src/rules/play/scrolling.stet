// How far to scroll, to bring a hint's lit spots into sight.

// The pixels that something covers, counted down from the window's top.
pub data Span { top: Int, bottom: Int }

// A lit spot's glow reaches about this far.
const glow = 12

spec fn is_within(spot: Span, top: Int, bottom: Int) -> Bool {
  top <= spot.top and spot.bottom <= bottom
}

spec fn all_fit(spots: [Span], room: Int) -> Bool {
  every upper in spots {
    every lower in spots { lower.bottom - upper.top <= room }
  }
}

// How far to scroll down, to have these spots in the window's top `room` pixels. If they can't all
// be, the earlier ones come first.
pub fn scroll_to_show(spots: [Span], room: Int) -> Int {
  require spots.size > 0
  claim if spots[0].bottom - spots[0].top <= room { is_within(spots[0], result, result + room) }
  claim if all_fit(spots, room) {
    every spot in spots { is_within(spot, result, result + room) }
  }

  // The page isn't moved for nothing.
  claim if every spot in spots { is_within(spot, glow, room - glow) } { result == 0 }

  var top = spots[0].top, bottom = spots[0].bottom
  for at, spot in spots {
    invariant (any one in spots { one.top == top }) and (any one in spots { one.bottom == bottom })
    invariant if all_fit(spots, room) {
      every done in spots[..at] { is_within(done, top, bottom) }
    }

    if max(bottom, spot.bottom) - min(top, spot.top) <= room {
      (top, bottom) = (min(top, spot.top), max(bottom, spot.bottom))
    }
  }

  margin = min(glow, (room - (bottom - top)) / 2)
  min(top - margin, max(0, bottom + margin - room))
}
