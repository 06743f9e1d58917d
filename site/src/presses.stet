// Where a pointer is, and whether a press is a tap. The limits go by the viewer's hand, whatever
// the world's pace or scale.
import shading { Vec2, vec2 }
import ./layout

const most_milliseconds = 500.0
const most_pixels: F32 = 10

// One place, in three measures: `pixel` is from the window's top left, `uv` runs from (0, 0) to
// (1, 1) across the window, and `at` is in the clearing. It's a cursor if the arrow keys put it
// there, and then the page has to draw it.
pub data Pointer { pixel: Vec2, uv: Vec2, at: Vec2, is_cursor: Bool = false }

// The event's handler has to be on an element that fills the window.
pub fn Pointer.new(event: PointerEvent) -> Pointer {
  size = vec2(F32(max(event.width, 1.0)), F32(max(event.height, 1.0)))
  pixel = vec2(F32(event.client_x), F32(event.client_y))
  uv = vec2(F32(event.x), F32(event.y)) / size
  camera = layout.camera(size)
  Pointer { pixel, uv, at: camera.top_left + uv * camera.size }
}

// Where a pointer was, and when, in milliseconds.
pub type Mark { pixel: Vec2, time: F64 }

pub fn Pointer.mark(self, time: F64) -> Mark { Mark { pixel: @pixel, time } }

// A tap's end is this close to its start, and so is a double click's second click to its first.
pub fn Mark.is_close_after(self, earlier: Mark) -> Bool {
  (@pixel - earlier.pixel).length() <= most_pixels and @time - earlier.time <= most_milliseconds
}

// A pointer that's down. It `is_tap` until it has stayed too long or strayed too far.
pub type Press { start: Mark, pub readonly is_tap: Bool = true }

pub fn Press.new(start: Mark) -> Press { Press { start } }

pub fn Press.follow(edit self, now: Mark) { @is_tap = @is_tap and now.is_close_after(@start) }
