// The viewer's hand on the clearing: a mouse, a pen or a finger, or the arrow keys' cursor.
import shading { Vec2, vec2 }
import ./intents { Intent }
import ./layout
import ./presses { Clicks, Mark, Press }
import ./session
import ./touch
import ./window_size

// Nuts lie farther apart than this, so the cursor can stop on any of them.
const cursor_step: F32 = 3

// `uv` runs from (0, 0) to (1, 1) across the window, and `at` is the same place in the clearing.
// It's a cursor if the arrow keys put it there, and then the page has to draw it.
pub data Pointer { uv: Vec2, at: Vec2, is_cursor: Bool = false }

pub var pointer: Pointer? = none
var pressed = Map<Int, Press>()
var clicks = Clicks()

pub live intent: Intent = if @pointer is some(seen) {
  touch.intent_at(session.world, seen.at)
} else {
  :nothing
}

// Whether a click or a tap counts. The clearing and the controls both ask, since a double click may
// start on one and end on the other.
pub fn admit(mark: Mark, scatters: Bool) -> Bool { @clicks.admit(mark, scatters) }

pub fn click(time: F64) {
  seen = @pointer else return
  if @intent == :pick(:miss) { return }
  if admit(Mark { pixel: seen.uv * window_size.pixels, time }, @intent is :scatter(_)) {
    session.act(@intent)
  }
}

pub fn point(event: PointerEvent) {
  size = vec2(F32(max(event.width, 1.0)), F32(max(event.height, 1.0)))
  uv = vec2(F32(event.x), F32(event.y)) / size
  camera = layout.camera(size)
  @pointer = Pointer { uv, at: camera.top_left + uv * camera.size }
  if edit @pressed.get(event.id) is some(held) { held.follow(mark_of(event)) }
}

pub fn mark_of(event: PointerEvent) -> Mark {
  Mark { pixel: vec2(F32(event.client_x), F32(event.client_y)), time: event.time_stamp }
}

pub fn press(event: PointerEvent) {
  point(event)
  if event.button == 0 { @pressed[event.id] = Press(mark_of(event)) }
}

// A finger can't hover, so one that rests or slides is only looking. But a pick changes nothing in
// the ring, and sliding helps to get an exact color.
pub fn release(event: PointerEvent) {
  point(event)
  if @pressed.get(event.id) is some(held)
      and (held.is_tap or not event.touch or session.world.is_choosing()) {
    click(event.time_stamp)
  }

  @pressed.clear()
  if event.touch { leave() }
}

pub fn leave() { (@pointer, @pressed) = (none, Map()) }

// The cursor starts from the mouse, or else from the middle, and stays in the window.
pub fn move_cursor(direction: Vec2) {
  camera = layout.camera(window_size.pixels)
  from = @pointer?.at else Vec2.zero()
  at = (from + direction * cursor_step).max(camera.top_left).min(camera.top_left + camera.size)
  @pointer = Pointer { uv: (at - camera.top_left) / camera.size, at, is_cursor: true }
}

pub fn put_cursor_away() {
  if @pointer?.is_cursor == true { leave() }
}

// A window of another size has something else under the cursor.
task watch_window {
  loop {
    await Window.wait_for(["resize"])
    put_cursor_away()
  }
}
