// Checks that everything that can be pressed fits in the window, and is clear of the hoards.
import shading { vec2 }
import test_tabs { BrowserTab, css }
import ./viewer { Screen }

// The farthest hollow is 138.5 from the middle, and a nut's radius is under 2.5.
pub fn expect_controls_clear_of_hoards(tab: BrowserTab, width: Int, height: Int) {
  tab.resize(width, height)
  screen = Screen(width, height)
  (window, reach) = (screen.size(), 141 * screen.scale)
  for box in tab.bounding_boxes(css("button, nav label, .lesson, .toast")) {
    (from, to) =
      (vec2(F32(box.x), F32(box.y)), vec2(F32(box.x + box.width), F32(box.y + box.height)))
    nearest = (window / 2).max(from).min(to)
    is_clear = (nearest - window / 2).length() >= reach
    is_in_window = from.x >= 0 and from.y >= 0 and to.x <= window.x and to.y <= window.y
    expect (width, height, is_clear, is_in_window) == (width, height, true, true)
  }
}

// Some of these sizes are just past one where the styles change, which is where they're tightest.
pub fn expect_clear_in_every_window(tab: BrowserTab) {
  for width in [320, 341, 360, 373, 385, 412, 560, 570, 667, 705, 780, 900, 1024, 1400] {
    for height in [340, 500, 521, 561, 600, 651, 660, 727, 780, 1060] {
      expect_controls_clear_of_hoards(tab, width, height)
    }
  }
}
