import test_tabs { BrowserTab, css, wait }
import ./layout { door }
import ./helpers/reading { card, figures, is_paused }
import ./helpers/viewer { Hand, click_at, open_page, phone, point_at, steer_to, tap_at }

with test_tabs

fn double_click_at(tab: BrowserTab, at: Vec2, gap: Duration) {
  click_at(tab, at)
  wait(gap)
  click_at(tab, at)
}

test "a double click in a fast world leaves the new burrow standing" {
  set_time_limit(3m)
  tab = open_page(frame_rate: 10)
  tab.click("Fast")
  double_click_at(tab, door(242), 400ms)
  expect figures(tab, [:burrows]) == "11"
}

test "a double click digs, retires or searches just once, at any pace and however quick it is" {
  set_time_limit(8m)
  tab = open_page(frame_rate: 10)
  var nuts = first_world().nuts.bodies.values().filter(body => 70 < body.hue <= 196)
  for chosen in Pace.all {
    for gap in [0ms, 150ms, 450ms] {
      nut = nuts.pop() else panic("there are too few nuts")
      for (at, burrows) in [(door(242), "11"), (nut.at, "11"), (door(242), "10")] {
        tab.click(chosen.label)
        double_click_at(tab, at, gap)
        expect figures(tab, [:burrows]) == burrows
        tab.click("Fast")
        wait(600ms)
      }
    }
  }

  wait(8s)
  expect figures(tab) == "10 138 12"
}

test "the keyboard can see what digging at a chosen place would move, and dig there" {
  set_time_limit(3m)
  tab = open_page()
  steer_to(tab, 33, 0)
  expect tab.texts(css(".hint")) == ["Dig here, and take 8 nuts from Fern"]
  tab.press("enter")
  expect tab.texts(css("li small")) == ["8 nuts came from Fern, and 142 stayed put."]
}

test "whatever the mouse can find out or do at a place, the keyboard can too" {
  set_time_limit(8m)
  (mouse, keyboard) = (open_page(), open_page())

  // These are the wheel, a burrow, a nut and the grass.
  for (right, down) in [(-29, 17), (7, -33), (-41, 6), (2, 3)] {
    at = vec2(F32(right), F32(down)) * 3
    point_at(mouse, at)
    steer_to(keyboard, right, down)
    expect keyboard.texts(css(".hint")) == mouse.texts(css(".hint"))
    cursor = keyboard.bounding_box(css(".cursor"))
    expect (cursor.x + cursor.width / 2.0).round() == F64(500 + right * 6)
    expect (cursor.y + cursor.height / 2.0).round() == F64(296 + down * 6)

    click_at(mouse, at)
    keyboard.key_down("enter")
    keyboard.key_repeat("enter")
    keyboard.key_up("enter")
    expect figures(keyboard, [:burrows, :kept]) == figures(mouse, [:burrows, :kept])
    keyboard.press("escape")
  }

  wait(20s)
  expect figures(keyboard) == "10 155 1"
}

test "the cursor stays in the window, and goes with the focus or a change of size" {
  set_time_limit(3m)
  tab = open_page()
  steer_to(tab, 0, 55)
  cursor = tab.bounding_box(css(".cursor"))
  expect (cursor.y + cursor.height / 2.0).round() == 592.0

  tab.press("tab")
  expect tab.is_focused("Dig") and tab.count(css(".cursor")) == 0
  tab.press("enter")
  expect figures(tab, [:burrows, :kept]) == "11 150"

  tab.press("up")
  expect tab.count(css(".cursor")) == 1
  tab.resize(600, 800)
  wait(200ms)
  expect tab.count(css(".cursor")) == 0
}

// ## Looking with a finger

test "a finger rests on Sky or slides off it without acting, and a tap retires it" {
  set_time_limit(3m)
  (tab, sky) = (open_page(phone, :finger), vec2(159, 501))
  tab.press("p")
  Hand.finger.put_down(tab, sky)
  wait(2s)
  expect tab.texts(css(".hint")) == ["Retire Sky, and hand 19 nuts to Azure"]
  tab.finger_up()
  expect figures(tab) == "10 150 0" and is_paused(tab)

  // These are Poppy and the buttons.
  for end in [phone.pixel_at(door(12)), vec2(159, 660)] {
    Hand.finger.put_down(tab, sky)
    Hand.finger.move_to(tab, end)
    tab.finger_up()
    expect figures(tab) == "10 150 0" and is_paused(tab)
  }

  Hand.finger.strike(tab, sky)
  expect figures(tab) == "9 150 0" and not is_paused(tab)
}

// A finger rests, slides to each of the `stops`, which are in pixels from where it came down, and
// is lifted.
data Gesture { rest: Duration = 0ms, stops: List<Vec2> = [] }

fn Gesture.make(self, tab: BrowserTab, from: Vec2) {
  Hand.finger.put_down(tab, from)
  wait(@rest)
  for stop in @stops { Hand.finger.move_to(tab, from + stop) }
  tab.finger_up()
}

test "whatever is under a finger, it acts just if it's lifted in half a second and never strays" {
  set_time_limit(5m)
  tab = open_page(phone, :finger)
  tab.press("p")
  looks = [
    Gesture { rest: 520ms },
    Gesture { stops: [vec2(0, 11)] },
    Gesture { stops: [vec2(-8, 8), vec2(0, 0)] },
    Gesture { rest: 200ms, stops: [vec2(-40, 0), vec2(1, 0)] },
  ]

  // These are the wheel, a burrow, a nut and the grass.
  nut = first_world().nuts.bodies[1].at
  for (at, tap, after) in [
    (door(242), Gesture { rest: 480ms }, "11 150 0"),
    (door(48), Gesture { stops: [vec2(0, -9)] }, "10 150 0"),
    (nut, Gesture { stops: [vec2(6, 6), vec2(-6, -6), vec2(0, 0)] }, "10 150 0"),
    (vec2(0, 0), Gesture { rest: 300ms, stops: [vec2(9, 0)] }, "10 156 0"),
  ] {
    before = tab.screen()
    for look in looks {
      look.make(tab, phone.pixel_at(at))
      expect (at, look, tab.screen()) == (at, look, before)
    }

    tap.make(tab, phone.pixel_at(at))
    expect figures(tab) == after and not is_paused(tab)
    tab.press("p")
  }
}

test "a second finger doesn't turn a look into a tap, and only the first that's lifted can act" {
  set_time_limit(3m)
  tab = open_page(phone, :finger)
  tab.press("p")
  (sky, poppy) = (phone.pixel_at(door(196)), phone.pixel_at(door(12)))
  for lifted in [[1, 2], [2, 1]] {
    Hand.finger.put_down(tab, sky)
    wait(1s)
    Hand.finger.put_down(tab, poppy, finger: 2)
    for finger in lifted { tab.finger_up(finger: finger) }
    expect is_paused(tab) == (lifted[0] == 1)
  }

  expect tab.texts(css("li strong")) == ["Poppy retired"] and figures(tab) == "9 150 0"
}

test "a mouse acts where it's let go, however long it was held and however far it went" {
  set_time_limit(3m)
  tab = open_page()
  point_at(tab, vec2(0, 0))
  tab.pointer_down()
  wait(2s)
  point_at(tab, door(196))
  tab.pointer_up()
  expect figures(tab) == "9 150 0"
}

test "a finger slides to an exact color while a lesson is choosing" {
  set_time_limit(3m)
  tab = open_page(phone, :finger)
  tab.press("p")
  tab.tap("Lesson")
  tap_at(tab, door(12))
  Hand.finger.put_down(tab, phone.pixel_at(door(240)))
  wait(1s)
  Hand.finger.move_to(tab, phone.pixel_at(door(250)))
  tab.finger_up()
  expect card(tab)[0] == "At Poppy, 238° to go to reach 250°"
}

// ## Touching a nut again

// A lesson is the only way to read a nut's color.
fn nut_hint(tab: BrowserTab) -> Text {
  tab.press("l")
  click_at(tab, door(12))
  Hand.mouse.move_to(tab, vec2(500, 544))
  hint = tab.texts(css(".hint")).join("")
  tab.press("l")
  hint
}

test "a nut that's being sought refuses a second click, and the world stays paused" {
  set_time_limit(3m)
  tab = open_page()
  expect nut_hint(tab) == "Pick this nut's color, 169°"
  Hand.mouse.strike(tab, vec2(500, 544))
  tab.press("p")
  wait(1s)
  Hand.mouse.strike(tab, vec2(500, 544))
  expect tab.texts(css(".hint")) == ["This nut is already being sought"]
  expect tab.is_visible("This nut is already being sought.") and is_paused(tab)
  tab.press("p")
  wait(20s)
  expect figures(tab) == "10 149 1"
  expect not nut_hint(tab).contains("169°")
}

test "a second click on a nut beside a keeper's head doesn't retire the keeper" {
  set_time_limit(5m)
  tab = open_page()
  for _ in 0..42 { tab.press("n") }
  wait(2m)
  Hand.mouse.move_to(tab, vec2(531, 64))
  expect tab.texts(css(".hint")) == ["Search for this nut"]
  Hand.mouse.strike(tab, vec2(531, 64))
  wait(1s)
  Hand.mouse.strike(tab, vec2(531, 64))
  wait(20s)
  expect figures(tab) == "10 399 1"

  // This nut lies behind Poppy's head.
  Hand.mouse.move_to(tab, vec2(541, 66))
  expect tab.has_text(css(".hint"), "Retire Poppy")
}

// ## Double clicks

// Clicks or taps whatever is at this pixel. While the guide is open, it has the whole window.
fn hit(tab: BrowserTab, hand: Hand, pixel: Vec2) {
  hand.strike(tab, pixel, on: if tab.count(css("dialog")) == 1 { "dialog" } else { "main" })
}

fn middle_of(tab: BrowserTab, target: Str) -> Vec2 {
  box = tab.bounding_box(target)
  vec2(F32(box.x + box.width / 2.0), F32(box.y + box.height / 2.0))
}

test "a double click on Retire or Dig acts once, on Scatter twice, and quick keys all count" {
  set_time_limit(3m)
  tab = open_page()
  tab.double_click("Retire")
  expect figures(tab) == "9 150 0"
  tab.press("b")
  expect figures(tab) == "10 150 0"
  wait(1s)
  tab.double_click("Dig")
  expect figures(tab) == "11 150 0"
  tab.double_click("Scatter")
  expect figures(tab) == "11 162 0"
  tab.click("Retire")
  wait(1s)
  tab.click("Retire")
  expect figures(tab) == "9 162 0"
  tab.press("r")
  tab.press("r")
  expect figures(tab) == "7 162 0"
  tab.press("enter")
  tab.press("space")
  tab.press("enter")
  expect tab.is_focused("Retire") and figures(tab) == "4 162 0"
}

test "a double click or tap on any control but Scatter does just what a single one does" {
  set_time_limit(8m)
  hand = each(Hand.mouse, Hand.finger)
  (once, twice) = (open_page(hand: hand), open_page(hand: hand))
  scatter = once.bounding_box("Scatter")
  for box in once.bounding_boxes(css("button, nav label, nav input")) {
    if box == scatter { continue }
    pixel = vec2(F32(box.x + box.width / 2.0), F32(box.y + box.height / 2.0))
    for tab in [once, twice] { hit(tab, hand, pixel) }
    hit(twice, hand, pixel + vec2(3, 0))
    expect (pixel, twice.screen()) == (pixel, once.screen())
    for tab in [once, twice] { tab.press("escape") }
    wait(600ms)
  }
}

test "the second click doesn't reach what the first one uncovers" {
  set_time_limit(8m)
  hand = each(Hand.mouse, Hand.finger)
  tab = open_page(hand: hand)
  tab.press("p")
  before = tab.screen()
  for closer in ["Back to the clearing", "outside", "Dismiss"] {
    tab.press(if closer == "Dismiss" { "b" } else { "?" })
    if closer == "Back to the clearing" { tab.focus(closer) }
    pixel = if closer == "outside" { vec2(960, 400) } else { middle_of(tab, closer) }
    hit(tab, hand, pixel)
    wait(400ms)
    hit(tab, hand, pixel)
    expect (closer, tab.screen()) == (closer, before)
    wait(600ms)
  }
}

test "even the slowest and widest double click leaves the guide open, and a later click closes it" {
  set_time_limit(5m)
  hand = each(Hand.mouse, Hand.finger)
  tab = open_page(hand: hand)
  pixel = middle_of(tab, "How it works")
  hit(tab, hand, pixel)
  wait(480ms)
  hit(tab, hand, pixel + vec2(7, 7))
  expect tab.count(css("dialog")) == 1
  wait(600ms)
  hit(tab, hand, pixel)
  expect tab.count(css("dialog")) == 0
}

test "two clicks are a double just if they're within half a second and 10 pixels" {
  set_time_limit(8m)
  hand = each(Hand.mouse, Hand.finger)
  tab = open_page(hand: hand)
  var burrows = 10
  for (gap, shift, retired) in [(480ms, 9, 1), (520ms, 0, 2), (0ms, 11, 2)] {
    pixel = middle_of(tab, "Retire")
    hit(tab, hand, pixel)
    wait(gap)
    hit(tab, hand, pixel + vec2(F32(shift), 0))
    burrows -= retired
    expect figures(tab) == "{burrows} 150 0"
    wait(600ms)
  }

  // Here a unit of the clearing is two pixels, and these nuts lie about 12 pixels apart.
  tab.reload()
  tab.click("Life goes on")
  wait(1s)
  hit(tab, hand, vec2(500, 544))
  hit(tab, hand, vec2(512, 544))
  wait(20s)
  expect figures(tab) == "10 148 2"
}

test "a double click acts twice only if both clicks scatter" {
  set_time_limit(5m)
  hand = each(Hand.mouse, Hand.finger)
  tab = open_page(hand: hand)
  scatter = tab.bounding_box("Scatter")
  edge = vec2(F32(scatter.x + scatter.width / 2.0), F32(scatter.y))

  // Retire is just above Scatter, and the wheel begins 176 pixels from the middle.
  for (first, second, after) in [
    (vec2(500, 296), vec2(503, 296), "10 162 0"),
    (vec2(672, 296), vec2(680, 296), "10 168 0"),
    (vec2(680, 296), vec2(672, 296), "11 168 0"),
    (edge + vec2(0, 2), edge - vec2(0, 7.5), "11 174 0"),
    (edge - vec2(0, 7.5), edge + vec2(0, 2), "10 174 0"),
  ] {
    hit(tab, hand, first)
    hit(tab, hand, second)
    expect figures(tab) == after
    wait(600ms)
  }
}
