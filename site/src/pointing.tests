import shading { vec2 }
import test_tabs { BrowserTab, css, wait }
import ./helpers/reading { card, figures, is_paused }
import ./helpers/viewer { Hand, click_at, open_page, phone, point_at, steer_to, tap_at }
import ./layout { door }
import ./session { first_world }

with test_tabs

// ## The cursor

test "the keyboard can see what digging at a chosen place would move, and dig there" {
  set_time_limit(3m)
  tab = open_page()
  steer_to(tab, 33, 0)
  expect tab.texts(css(".hint")) == ["Dig here, and take 8 nuts from Fern"]
  tab.press("enter")
  expect tab.texts(css("li small")) == ["8 nuts came from Fern, and 142 stayed put."]
}

test "whatever the mouse can find out or do at a place, the keyboard can too" {
  set_time_limit(8m)
  (mouse, keyboard) = (open_page(), open_page())

  // These are the wheel, a burrow, a nut and the grass.
  for (right, down) in [(-29, 17), (7, -33), (-41, 6), (2, 3)] {
    at = vec2(F32(right), F32(down)) * 3
    point_at(mouse, at)
    steer_to(keyboard, right, down)
    expect keyboard.texts(css(".hint")) == mouse.texts(css(".hint"))
    cursor = keyboard.bounding_box(css(".cursor"))
    expect (cursor.x + cursor.width / 2.0).round() == F64(500 + right * 6)
    expect (cursor.y + cursor.height / 2.0).round() == F64(296 + down * 6)

    click_at(mouse, at)
    keyboard.key_down("enter")
    keyboard.key_repeat("enter")
    keyboard.key_up("enter")
    expect figures(keyboard, [:burrows, :kept]) == figures(mouse, [:burrows, :kept])
    keyboard.press("escape")
  }

  wait(20s)
  expect figures(keyboard) == "10 155 1"
}

test "the cursor stays in the window, and goes with the focus or a change of size" {
  set_time_limit(3m)
  tab = open_page()
  steer_to(tab, 0, 55)
  cursor = tab.bounding_box(css(".cursor"))
  expect (cursor.y + cursor.height / 2.0).round() == 592.0

  tab.press("tab")
  expect tab.is_focused("Dig") and tab.count(css(".cursor")) == 0
  tab.press("enter")
  expect figures(tab, [:burrows, :kept]) == "11 150"

  tab.press("up")
  expect tab.count(css(".cursor")) == 1
  tab.resize(600, 800)
  wait(200ms)
  expect tab.count(css(".cursor")) == 0
}

// ## Looking with a finger

test "a finger rests on Sky or slides off it without acting, and a tap retires it" {
  set_time_limit(3m)
  (tab, sky) = (open_page(phone, :finger), vec2(159, 501))
  tab.press("p")
  Hand.finger.put_down(tab, sky)
  wait(2s)
  expect tab.texts(css(".hint")) == ["Retire Sky, and hand 19 nuts to Azure"]
  tab.finger_up()
  expect figures(tab) == "10 150 0" and is_paused(tab)

  // These are Poppy and the buttons.
  for end in [phone.pixel_at(door(12)), vec2(159, 660)] {
    Hand.finger.put_down(tab, sky)
    Hand.finger.move_to(tab, end)
    tab.finger_up()
    expect figures(tab) == "10 150 0" and is_paused(tab)
  }

  Hand.finger.strike(tab, sky)
  expect figures(tab) == "9 150 0" and not is_paused(tab)
}

// A finger rests, slides to each of the `stops`, which are in pixels from where it came down, and
// is lifted.
data Gesture { rest: Duration = 0ms, stops: List<Vec2> = [] }

fn Gesture.make(self, tab: BrowserTab, from: Vec2) {
  Hand.finger.put_down(tab, from)
  wait(@rest)
  for stop in @stops { Hand.finger.move_to(tab, from + stop) }
  tab.finger_up()
}

test "whatever is under a finger, it acts just if it's lifted in half a second and never strays" {
  set_time_limit(5m)
  tab = open_page(phone, :finger)
  tab.press("p")
  looks = [
    Gesture { rest: 520ms },
    Gesture { stops: [vec2(0, 11)] },
    Gesture { stops: [vec2(-8, 8), vec2(0, 0)] },
    Gesture { rest: 200ms, stops: [vec2(-40, 0), vec2(1, 0)] },
  ]

  // These are the wheel, a burrow, a nut and the grass.
  nut = first_world().nuts.bodies[1].at
  for (at, tap, after) in [
    (door(242), Gesture { rest: 480ms }, "11 150 0"),
    (door(48), Gesture { stops: [vec2(0, -9)] }, "10 150 0"),
    (nut, Gesture { stops: [vec2(6, 6), vec2(-6, -6), vec2(0, 0)] }, "10 150 0"),
    (vec2(0, 0), Gesture { rest: 300ms, stops: [vec2(9, 0)] }, "10 156 0"),
  ] {
    before = tab.screen()
    for look in looks {
      look.make(tab, phone.pixel_at(at))
      expect (at, look, tab.screen()) == (at, look, before)
    }

    tap.make(tab, phone.pixel_at(at))
    expect figures(tab) == after and not is_paused(tab)
    tab.press("p")
  }
}

test "a second finger doesn't turn a look into a tap, and only the first that's lifted can act" {
  set_time_limit(3m)
  tab = open_page(phone, :finger)
  tab.press("p")
  (sky, poppy) = (phone.pixel_at(door(196)), phone.pixel_at(door(12)))
  for lifted in [[1, 2], [2, 1]] {
    Hand.finger.put_down(tab, sky)
    wait(1s)
    Hand.finger.put_down(tab, poppy, finger: 2)
    for finger in lifted { tab.finger_up(finger: finger) }
    expect is_paused(tab) == (lifted[0] == 1)
  }

  expect tab.texts(css("li strong")) == ["Poppy retired"] and figures(tab) == "9 150 0"
}

test "a mouse acts where it's let go, however long it was held and however far it went" {
  set_time_limit(3m)
  tab = open_page()
  point_at(tab, vec2(0, 0))
  tab.pointer_down()
  wait(2s)
  point_at(tab, door(196))
  tab.pointer_up()
  expect figures(tab) == "9 150 0"
}

test "a finger slides to an exact color while a lesson is choosing" {
  set_time_limit(3m)
  tab = open_page(phone, :finger)
  tab.press("p")
  tab.tap("Lesson")
  tap_at(tab, door(12))
  Hand.finger.put_down(tab, phone.pixel_at(door(240)))
  wait(1s)
  Hand.finger.move_to(tab, phone.pixel_at(door(250)))
  tab.finger_up()
  expect card(tab)[0] == "At Poppy, 238° to go to reach 250°"
}

test "a pinch changes nothing, and a tap acts where the finger is lifted" {
  set_time_limit(3m)
  tab = open_page(hand: :finger)
  Hand.finger.put_down(tab, vec2(495, 306))
  Hand.finger.put_down(tab, vec2(505, 286), finger: 2)
  Hand.finger.move_to(tab, vec2(445, 488))
  Hand.finger.move_to(tab, vec2(542, 100), finger: 2)
  for finger in [1, 2] { tab.finger_up(finger: finger) }
  expect figures(tab) == "10 150 0"

  // It comes down on the grass, and is lifted on the wheel.
  Gesture { stops: [vec2(8, 0)] }.make(tab, vec2(672, 296))
  expect figures(tab) == "11 150 0"
}
