import shading { Vec2, vec2 }
import test_tabs { BrowserTab, css, wait }
import ./clock { Pace }
import ./helpers/reading { card, figures, latest_news }
import ./helpers/viewer { Hand, click_at, middle_of, open_page, steer_to }
import ./layout { door }
import ./session { first_world }

with test_tabs

// ## On the clearing

fn double_click_at(tab: BrowserTab, at: Vec2, gap: Duration) {
  click_at(tab, at)
  wait(gap)
  click_at(tab, at)
}

test "a double click in a fast world leaves the new burrow standing" {
  set_time_limit(3m)
  tab = open_page(frame_rate: 10)
  tab.click("Fast")
  double_click_at(tab, door(242), 400ms)
  expect figures(tab, [:burrows]) == "11"
}

test "a double click digs, retires or searches just once, at any pace and however quick it is" {
  set_time_limit(8m)
  tab = open_page(frame_rate: 10)
  var nuts = first_world().nuts.bodies.values().filter(body => 70 < body.hue <= 196)
  for chosen in Pace.all {
    for gap in [0ms, 150ms, 450ms] {
      nut = nuts.pop() else panic("there are too few nuts")
      for (at, burrows) in [(door(242), "11"), (nut.at, "11"), (door(242), "10")] {
        tab.click(chosen.label)
        double_click_at(tab, at, gap)
        expect figures(tab, [:burrows]) == burrows
        tab.click("Fast")
        wait(600ms)
      }
    }
  }

  wait(8s)
  expect figures(tab) == "10 138 12"
}

test "Enter at the cursor is a click, so two quick ones scatter twice but dig once" {
  set_time_limit(3m)
  tab = open_page()
  steer_to(tab, 1, 0)
  for _ in 0..2 { tab.press("enter") }
  expect figures(tab) == "10 162 0"
  wait(1s)
  steer_to(tab, 32, 0)
  for _ in 0..2 { tab.press("enter") }
  expect figures(tab) == "11 162 0"
  expect latest_news(tab)[1] == "8 nuts came from Fern, and 154 stayed put."
}

test "a click that picks nothing in a lesson isn't the first of a double" {
  set_time_limit(3m)
  tab = open_page()
  tab.click("Lesson")
  Hand.mouse.strike(tab, vec2(542, 100))
  wait(1s)

  // These are the grass, and the wheel just beside it.
  Hand.mouse.strike(tab, vec2(672, 296))
  wait(100ms)
  Hand.mouse.strike(tab, vec2(680, 296))
  expect card(tab)[0] == "At Poppy, 78° to go to reach 90°" and figures(tab) == "10 150 0"
}

// ## Anywhere on the page

// Clicks or taps whatever is at this pixel. While the guide is open, it has the whole window.
fn hit(tab: BrowserTab, hand: Hand, pixel: Vec2) {
  hand.strike(tab, pixel, on: if tab.count(css("dialog")) == 1 { "dialog" } else { "main" })
}

test "a double click on Retire or Dig acts once, on Scatter twice, and quick keys all count" {
  set_time_limit(3m)
  tab = open_page()
  tab.double_click("Retire")
  expect figures(tab) == "9 150 0"
  tab.press("b")
  expect figures(tab) == "10 150 0"
  wait(1s)
  tab.double_click("Dig")
  expect figures(tab) == "11 150 0"
  tab.double_click("Scatter")
  expect figures(tab) == "11 162 0"
  tab.click("Retire")
  wait(1s)
  tab.click("Retire")
  expect figures(tab) == "9 162 0"
  tab.press("r")
  tab.press("r")
  expect figures(tab) == "7 162 0"
  tab.press("enter")
  tab.press("space")
  tab.press("enter")
  expect tab.is_focused("Retire") and figures(tab) == "4 162 0"
}

test "a double click or tap on any control but Scatter does just what a single one does" {
  set_time_limit(8m)
  hand = each(Hand.mouse, Hand.finger)
  (once, twice) = (open_page(hand: hand), open_page(hand: hand))
  scatter = once.bounding_box("Scatter")
  for box in once.bounding_boxes(css("button, nav label, nav input")) {
    if box == scatter { continue }
    pixel = middle_of(box)
    for tab in [once, twice] { hit(tab, hand, pixel) }
    hit(twice, hand, pixel + vec2(3, 0))
    expect (pixel, twice.screen()) == (pixel, once.screen())
    for tab in [once, twice] { tab.press("escape") }
    wait(600ms)
  }
}

test "the second click doesn't reach what the first one uncovers" {
  set_time_limit(8m)
  hand = each(Hand.mouse, Hand.finger)
  tab = open_page(hand: hand)
  tab.press("p")
  before = tab.screen()
  for closer in ["Back to the clearing", "outside", "Dismiss"] {
    tab.press(if closer == "Dismiss" { "b" } else { "?" })
    if closer == "Back to the clearing" { tab.focus(closer) }
    pixel = if closer == "outside" { vec2(960, 400) } else { middle_of(tab.bounding_box(closer)) }
    hit(tab, hand, pixel)
    wait(400ms)
    hit(tab, hand, pixel)
    expect (closer, tab.screen()) == (closer, before)
    wait(600ms)
  }
}

test "even the slowest and widest double click leaves the guide open, and a later click closes it" {
  set_time_limit(5m)
  hand = each(Hand.mouse, Hand.finger)
  tab = open_page(hand: hand)
  pixel = middle_of(tab.bounding_box("How it works"))
  hit(tab, hand, pixel)
  wait(480ms)
  hit(tab, hand, pixel + vec2(7, 7))
  expect tab.count(css("dialog")) == 1
  wait(600ms)
  hit(tab, hand, pixel)
  expect tab.count(css("dialog")) == 0
}

test "two clicks are a double just if they're within half a second and 10 pixels" {
  set_time_limit(8m)
  hand = each(Hand.mouse, Hand.finger)
  tab = open_page(hand: hand)
  var burrows = 10
  for (gap, shift, retired) in [(480ms, 9, 1), (520ms, 0, 2), (0ms, 11, 2)] {
    pixel = middle_of(tab.bounding_box("Retire"))
    hit(tab, hand, pixel)
    wait(gap)
    hit(tab, hand, pixel + vec2(F32(shift), 0))
    burrows -= retired
    expect figures(tab) == "{burrows} 150 0"
    wait(600ms)
  }

  // Here a unit of the clearing is two pixels, and these nuts lie about 12 pixels apart.
  tab.reload()
  tab.click("Life goes on")
  wait(1s)
  hit(tab, hand, vec2(500, 544))
  hit(tab, hand, vec2(512, 544))
  wait(20s)
  expect figures(tab) == "10 148 2"
}

test "a double click acts twice only if both clicks scatter" {
  set_time_limit(5m)
  hand = each(Hand.mouse, Hand.finger)
  tab = open_page(hand: hand)
  scatter = tab.bounding_box("Scatter")
  edge = vec2(F32(scatter.x + scatter.width / 2.0), F32(scatter.y))

  // Retire is just above Scatter, and the wheel begins 176 pixels from the middle.
  for (first, second, after) in [
    (vec2(500, 296), vec2(503, 296), "10 162 0"),
    (vec2(672, 296), vec2(680, 296), "10 168 0"),
    (vec2(680, 296), vec2(672, 296), "11 168 0"),
    (edge + vec2(0, 2), edge - vec2(0, 7.5), "11 174 0"),
    (edge - vec2(0, 7.5), edge + vec2(0, 2), "10 174 0"),
  ] {
    hit(tab, hand, first)
    hit(tab, hand, second)
    expect figures(tab) == after
    wait(600ms)
  }
}

test "a third quick click is measured from the last that counted" {
  set_time_limit(3m)
  tab = open_page()
  for burrows in ["9", "9", "9", "8", "8", "8", "7"] {
    tab.click("Retire")
    expect figures(tab, [:burrows]) == burrows
    wait(200ms)
  }
}
