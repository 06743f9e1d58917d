// The viewer's hand on the clearing: a mouse, a pen or a finger, or the arrow keys' cursor.
import shading { Vec2 }
import ./double_clicks
import ./intents { Intent }
import ./layout
import ./presses { Pointer, Press }
import ./session
import ./touch
import ./window_size

// Nuts lie farther apart than this, so the cursor can stop on any of them.
const cursor_step: F32 = 3

pub var pointer: Pointer? = none
var pressed = Map<Int, Press>()

pub live intent: Intent = if @pointer is some(seen) {
  touch.intent_at(session.world, seen.at)
} else {
  :nothing
}

// A click, a tap and Enter all act where the pointer is.
pub fn click(time: F64) {
  seen = @pointer else return
  if double_clicks.admit_touch(seen.mark(time), @intent) { session.act(@intent) }
}

pub fn point(event: PointerEvent) {
  seen = Pointer(event)
  @pointer = seen
  if edit @pressed.get(event.id) is some(held) { held.follow(seen.mark(event.time_stamp)) }
}

pub fn press(event: PointerEvent) {
  point(event)
  if event.button == 0 {
    @pressed[event.id] = Press(Pointer(event).mark(event.time_stamp))
  }
}

// A finger can't hover, so one that rests or slides is only looking. But a pick changes nothing in
// the ring, and sliding helps to get an exact color.
pub fn release(event: PointerEvent) {
  point(event)
  if @pressed.get(event.id) is some(held)
      and (held.is_tap or not event.touch or session.world.is_choosing()) {
    click(event.time_stamp)
  }

  @pressed.clear()
  if event.touch { leave() }
}

pub fn leave() { (@pointer, @pressed) = (none, Map()) }

// The cursor starts from the mouse, or else from the middle, and stays in the window.
pub fn move_cursor(direction: Vec2) {
  camera = layout.camera(window_size.pixels)
  from = @pointer?.at else Vec2.zero()
  at = (from + direction * cursor_step).max(camera.top_left).min(camera.top_left + camera.size)
  uv = (at - camera.top_left) / camera.size
  @pointer = Pointer { pixel: uv * window_size.pixels, uv, at, is_cursor: true }
}

pub fn put_cursor_away() {
  if @pointer?.is_cursor == true { leave() }
}

// A window of another size has something else under the cursor.
task watch_window {
  loop {
    await Window.wait_for(["resize"])
    put_cursor_away()
  }
}
