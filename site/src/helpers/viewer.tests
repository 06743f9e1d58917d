// What a viewer does in a page test: opening the page, and using a mouse, a finger or the keys.
// A *place* is in the clearing's units, from the middle of the ring, and a *pixel* is from the top
// left of the window.
import shading { Vec2, vec2 }
import test_tabs { BoundingBox, BrowserTab, becomes_true, css, open_blank_tab, wait }
import ../layout

// `scale` is the number of pixels in one unit of the clearing.
pub data Screen { width: Int, height: Int, scale: F32 }

// These two scales are worked out by hand, so a test that uses them also checks the page's camera.
pub const desk = Screen { width: 1000, height: 592, scale: 2 }
pub const phone = Screen { width: 390, height: 750, scale: 195.0 / 148.0 }

pub fn Screen.new(width: Int, height: Int) -> Screen {
  window = vec2(F32(width), F32(height))
  Screen { width, height, scale: window.y / layout.camera(window).size.y }
}

pub fn Screen.size(self) -> Vec2 { vec2(F32(@width), F32(@height)) }

pub fn Screen.pixel_at(self, place: Vec2) -> Vec2 { @size() / 2 + place * @scale }

pub type Hand = mouse | finger

// Opens the page, with "Life goes on" off and the mounds risen. A finger gets a touch screen.
// Nothing is drawn, since a test's GPU is slow.
pub fn open_page(screen: Screen = desk, hand: Hand = :mouse, frame_rate: Int = 5) -> BrowserTab {
  tab = open_blank_tab()
  if hand == :finger { tab.add_touch_screen() }
  tab.add_gpu()
  tab.set_gpu_drawing(false)
  tab.set_frame_rate(frame_rate)
  tab.visit("/")
  tab.click("Life goes on")
  tab.resize(screen.width, screen.height)
  wait(1s)
  tab
}

// ## Pixels

pub fn middle_of(box: BoundingBox) -> Vec2 {
  vec2(F32(box.x + box.width / 2.0), F32(box.y + box.height / 2.0))
}

// A step fails if what it's `on` is covered at that pixel.
pub fn Hand.put_down(self, tab: BrowserTab, pixel: Vec2, on: Str = "canvas", finger: Int = 1) {
  box = tab.bounding_box(css(on))
  (x, y) = (F64(pixel.x) - box.x, F64(pixel.y) - box.y)
  if self == :finger {
    tab.finger_down(css(on), x, y, finger: finger)
  } else {
    tab.point_at(css(on), x, y)
    tab.pointer_down()
  }
}

pub fn Hand.move_to(self, tab: BrowserTab, pixel: Vec2, finger: Int = 1) {
  (x, y) = (F64(pixel.x), F64(pixel.y))
  if self == :finger {
    tab.finger_move(css("canvas"), x, y, finger: finger)
  } else {
    tab.point_at(css("canvas"), x, y)
  }
}

// A click or a tap.
pub fn Hand.strike(self, tab: BrowserTab, pixel: Vec2, on: Str = "canvas") {
  @put_down(tab, pixel, on: on)
  if self == :finger { tab.finger_up() } else { tab.pointer_up() }
}

// ## Places, for a mouse at the desk or a finger on the phone

pub fn point_at(tab: BrowserTab, place: Vec2) { Hand.mouse.move_to(tab, desk.pixel_at(place)) }

// Clicks there, and then moves the pointer out of the way.
pub fn click_at(tab: BrowserTab, place: Vec2) {
  Hand.mouse.strike(tab, desk.pixel_at(place))
  point_at(tab, vec2(0, -145))
}

pub fn tap_at(tab: BrowserTab, place: Vec2) { Hand.finger.strike(tab, phone.pixel_at(place)) }

// ## Keys

pub fn hold(tab: BrowserTab, key: Str, repeats: Int) {
  tab.key_down(key)
  for _ in 0..repeats { tab.key_repeat(key) }
  tab.key_up(key)
}

// The cursor starts in the middle, and each press moves it by 3.
pub fn steer_to(tab: BrowserTab, right: Int, down: Int) {
  for _ in 0..right.abs() {
    tab.press(if right > 0 { "right" } else { "left" })
  }

  for _ in 0..down.abs() {
    tab.press(if down > 0 { "down" } else { "up" })
  }
}

// ## A lesson

pub fn pick(tab: BrowserTab, start: Vec2, color: Vec2) {
  click_at(tab, start)
  click_at(tab, color)
}

pub fn await_runner(tab: BrowserTab) {
  expect becomes_true(10s, () => { tab.count(css(".ways")) + tab.count(css(".result")) == 1 })
}

// A fast runner can arrive so soon that the next click would make a double.
pub fn hop(tab: BrowserTab, times: Int = 1) {
  for _ in 0..times {
    tab.click("Hop")
    wait(600ms)
    await_runner(tab)
  }
}
