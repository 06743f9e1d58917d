// Which presses count. These rules go by the viewer's hand, whatever the world's pace or scale.
import shading { Vec2 }

const most_milliseconds = 500.0
const most_pixels: F32 = 10

// Where a pointer was in the window, and when, in milliseconds.
pub data Mark { pixel: Vec2, time: F64 }

fn Mark.is_near(self, other: Mark) -> Bool { (@pixel - other.pixel).length() <= most_pixels }

fn Mark.is_soon_after(self, earlier: Mark) -> Bool { @time - earlier.time <= most_milliseconds }

// A pointer that's down. It `is_tap` until it has stayed too long or strayed too far.
pub type Press { start: Mark, pub readonly is_tap: Bool = true }

pub fn Press.new(start: Mark) -> Press { Press { start } }

pub fn Press.follow(edit self, now: Mark) {
  @is_tap = @is_tap and now.is_near(@start) and now.is_soon_after(@start)
}
