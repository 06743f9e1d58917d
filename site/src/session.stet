// The world that this page shows, and the viewer's hand in it. It's kept here, to outlast the GPU.
import shading { Vec2, vec2 }
import widgets/toasts
import ./chimes
import ./deeds { Deed }
import ./intents { Intent }
import ./layout
import ./lesson { Request }
import ./presses { Clicks, Mark, Press }
import ./touch
import ./wheel { Hue }
import ./whims { Whims }
import ./world { World, step_seconds }

const first_burrows: List<Hue> = [12, 48, 70, 118, 150, 196, 222, 262, 305, 334]
const first_nuts = wheel.spread(150)

// Nuts lie farther apart than this, so the cursor can stop on any of them.
const cursor_step: F32 = 3

// `uv` runs from (0, 0) to (1, 1) across the window, and `at` is the same place in the clearing.
// It's a cursor if the arrow keys put it there, and then the page has to draw it.
pub data Pointer { uv: Vec2, at: Vec2, is_cursor: Bool = false }

pub table Pace | label: Str | rate: F32 {
  paused       | "Pause"    | 0
  slow         | "Slow"     | 0.35
  normal       | "Play"     | 1
  fast         | "Fast"     | 3
}

pub fn first_world() -> World { World(first_burrows, first_nuts) }

pub var world = first_world()
pub var pace = Pace.normal
pub var pointer: Pointer? = none
pub var has_whims = true
pub var window = window_size()
var pressed = Map<Int, Press>()
var clicks = Clicks()
var whims = Whims()

// At 60 frames a second, a frame is about one step long. From 0, each would end right on a step's
// edge, and a little jitter would give one frame no step and the next two. A quarter of a step
// keeps clear of that edge, at 120 frames a second too.
var unspent_seconds: F32 = step_seconds / 4

pub live intent: Intent = if @pointer is some(seen) {
  touch.intent_at(@world, seen.at)
} else {
  :nothing
}

// Steps are all the same length, whatever the frame rate. A hidden tab gets no frames, so the gap
// is limited.
pub fn advance(seconds: F32) {
  @unspent_seconds += min(seconds, 0.25) * @pace.rate
  while @unspent_seconds >= step_seconds {
    if @has_whims { @whims.step(edit @world, step_seconds) }
    chimes.listen_to(@world)
    @world.step()
    @unspent_seconds -= step_seconds
  }
}

pub fn set_pace(chosen: Pace) { @pace = chosen }

pub fn allow_whims(is_allowed: Bool) { @has_whims = is_allowed }

pub fn perform(deed: Deed) { act(deed.somewhere(edit @world)) }

pub fn toggle_lesson() { @world.toggle_lesson() }

pub fn teach(request: Request) {
  if @world.teach(request) and request != :choose { set_going() }
}

fn act(wanted: Intent) {
  if wanted is :refused(refusal) {
    toasts.show("{refusal.reason()}.", duration: 3s)
    return
  }

  wanted.carry_out(edit @world)
  @whims.stand_back()
  set_going()
}

// Nothing would be seen to happen in a paused world, so acting sets it going.
fn set_going() {
  if @pace == :paused { @pace = :normal }
}

// Whether a click or a tap counts. The clearing and the controls both ask, since a double click may
// start on one and end on the other.
pub fn admit(mark: Mark, scatters: Bool) -> Bool { @clicks.admit(mark, scatters) }

pub fn click(time: F64) {
  seen = @pointer else return
  if @intent == :pick(:miss) { return }
  if admit(Mark { pixel: seen.uv * window_size(), time }, @intent is :scatter(_)) { act(@intent) }
}

pub fn point(event: PointerEvent) {
  size = vec2(F32(max(event.width, 1.0)), F32(max(event.height, 1.0)))
  uv = vec2(F32(event.x), F32(event.y)) / size
  camera = layout.camera(size)
  @pointer = Pointer { uv, at: camera.top_left + uv * camera.size }
  if edit @pressed.get(event.id) is some(held) { held.follow(mark_of(event)) }
}

pub fn mark_of(event: PointerEvent) -> Mark {
  Mark { pixel: vec2(F32(event.client_x), F32(event.client_y)), time: event.time_stamp }
}

pub fn press(event: PointerEvent) {
  point(event)
  if event.button == 0 { @pressed[event.id] = Press(mark_of(event)) }
}

// A finger can't hover, so one that rests or slides is only looking. But a pick changes nothing in
// the ring, and sliding helps to get an exact color.
pub fn release(event: PointerEvent) {
  point(event)
  if @pressed.get(event.id) is some(held)
      and (held.is_tap or not event.touch or @world.is_choosing()) {
    click(event.time_stamp)
  }

  @pressed.clear()
  if event.touch { leave() }
}

pub fn leave() { (@pointer, @pressed) = (none, Map()) }

// The cursor starts from the mouse, or else from the middle, and stays in the window.
pub fn move_cursor(direction: Vec2) {
  camera = layout.camera(window_size())
  from = @pointer?.at else Vec2.zero()
  at = (from + direction * cursor_step).max(camera.top_left).min(camera.top_left + camera.size)
  @pointer = Pointer { uv: (at - camera.top_left) / camera.size, at, is_cursor: true }
}

pub fn put_cursor_away() {
  if @pointer?.is_cursor == true { leave() }
}

fn window_size() -> Vec2 {
  (width, height) = Window.size()
  vec2(F32(max(width, 1)), F32(max(height, 1)))
}

// A window of another size has something else under the cursor.
task watch_window {
  loop {
    await Window.wait_for(["resize"])
    @window = window_size()
    put_cursor_away()
  }
}
