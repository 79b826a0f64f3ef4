// Touch screens of known sizes, in Chromium, and what's in sight on them.
import test_tabs { BoundingBox, BrowserTab }
import ./playing { open_touch_tab }

pub data Screen { tab: BrowserTab, width: Int, height: Int }

pub fn open_touch_screen(address: Str, width: Int, height: Int) -> Screen {
  Screen { tab: open_touch_tab(address, width, height), width, height }
}

// Phones and tablets both ways up, and desks with low windows.
pub const windows = [
  (320, 568), (390, 664), (568, 320), (844, 390), (932, 330), (768, 1024), (1366, 650),
]

pub fn foot(box: BoundingBox) -> F64 { box.y + box.height }

pub fn Screen.shows(self, box: BoundingBox) -> Bool {
  0.0 <= box.x and box.x + box.width <= F64(@width) and 0.0 <= box.y and foot(box) <= F64(@height)
}

pub fn Screen.shows_beside(self, message: BoundingBox, box: BoundingBox) -> Bool {
  @shows(message) and @shows(box) and not box.overlaps(message)
}
