// Which presses count. These rules go by the viewer's hand, whatever the world's pace or scale.
import shading { Vec2 }

const most_milliseconds = 500.0
const most_pixels: F32 = 10

// Where a pointer was in the window, and when, in milliseconds.
pub data Mark { pixel: Vec2, time: F64 }

fn Mark.is_near(self, other: Mark) -> Bool { (@pixel - other.pixel).length() <= most_pixels }

fn Mark.is_soon_after(self, earlier: Mark) -> Bool { @time - earlier.time <= most_milliseconds }

// A pointer that's down. It `is_tap` until it has stayed too long or strayed too far.
pub type Press { start: Mark, pub readonly is_tap: Bool = true }

pub fn Press.new(start: Mark) -> Press { Press { start } }

pub fn Press.follow(edit self, now: Mark) {
  @is_tap = @is_tap and now.is_near(@start) and now.is_soon_after(@start)
}

data Click { mark: Mark, scatters: Bool }

// The last click or tap that counted, wherever on the page it was.
pub type Clicks { last: Click? = none }

pub fn Clicks.new() -> Clicks { Clicks {} }

// Returns false for the second click of a double, unless both of them scatter.
pub fn Clicks.admit(edit self, mark: Mark, scatters: Bool) -> Bool {
  if @last is some(first) and mark.is_near(first.mark) and mark.is_soon_after(first.mark) {
    if not (first.scatters and scatters) { return false }
  }

  @last = Click { mark, scatters }
  true
}
