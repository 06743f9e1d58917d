import shading { vec2 }
import test_tabs { BrowserTab, css, wait }
import ./helpers/fitting { expect_clear_in_every_window, expect_controls_clear_of_hoards }
import ./helpers/reading { figures, is_paused }
import ./helpers/viewer { Hand, Screen, hold, open_page, point_at }

with test_tabs

test "each button does its deed somewhere, and so does its key" {
  set_time_limit(3m)
  tab = open_page()
  tab.click("Dig")
  tab.press("d")
  expect figures(tab) == "12 150 0"
  tab.click("Retire")
  tab.press("r")
  tab.click("Scatter")
  tab.press("n")
  expect figures(tab) == "10 162 0"

  wait(10s)
  tab.click("Search")
  tab.press("s")
  wait(30s)
  expect figures(tab) == "10 160 2"
}

test "holding R or D acts once, and quick presses all count" {
  set_time_limit(3m)
  tab = open_page()
  hold(tab, "r", 12)
  expect figures(tab) == "9 150 0"
  tab.press("r")
  tab.press("r")
  expect figures(tab) == "7 150 0"
  hold(tab, "d", 30)
  expect figures(tab) == "8 150 0"
}

test "holding P pauses once, and holding S searches once" {
  set_time_limit(3m)
  tab = open_page()
  hold(tab, "p", 1)
  expect is_paused(tab)
  hold(tab, "s", 30)
  wait(1m)
  expect figures(tab) == "10 149 1"
}

test "an arrow and N go on repeating while they're held" {
  set_time_limit(3m)
  tab = open_page()
  hold(tab, "right", 32)
  expect tab.texts(css(".hint")) == ["Dig here, and take 8 nuts from Fern"]
  hold(tab, "n", 9)
  expect figures(tab) == "10 210 0"
}

// The page's words, which buttons are on, and where the cursor is.
fn effects(tab: BrowserTab) -> Text {
  if tab.count(css(".cursor")) == 0 { return tab.screen() }
  cursor = tab.bounding_box(css(".cursor"))
  "{tab.screen()} {cursor.x}, {cursor.y}"
}

test "every held key acts as one press, except that N and the arrows act on each repeat" {
  set_time_limit(5m)
  (held, tapped) = (open_page(), open_page())
  for k, command in commands {
    // An odd number of repeats would undo a toggle.
    (key, repeats) = (command.keys, k % 3 * 2 + 1)
    goes_on = key is "n" | "left" | "right" | "up" | "down"
    held.key_down(key)
    tapped.press(key)
    for _ in 0..repeats {
      wait(600ms)
      held.key_repeat(key)
      if goes_on { tapped.press(key) }
    }

    held.key_up(key)
    if key == "s" { wait(20s) }
    expect (key, effects(held)) == (key, effects(tapped))
  }
}

test "the last keeper stays, and the page says why" {
  set_time_limit(3m)
  tab = open_page()
  for _ in 0..10 {
    wait(600ms)
    tab.click("Retire")
  }

  expect figures(tab) == "1 150 0" and tab.is_visible("The last keeper has to stay.")
}

test "a search waits while the world is paused, and is soon over when it's fast" {
  set_time_limit(3m)
  tab = open_page()
  tab.click("Search")
  tab.press("p")
  wait(20s)
  expect figures(tab) == "10 150 0" and is_paused(tab)

  tab.click("Fast")
  wait(4s)
  expect figures(tab) == "10 149 1"
}

test "a search takes longer when it's slow, and a deed sets a paused world going" {
  set_time_limit(3m)
  tab = open_page()
  tab.click("Pause")
  tab.click("Search")
  expect tab.attribute("Play", "aria-pressed") == "true"

  // At the usual pace, it would be over within 12 seconds.
  tab.click("Slow")
  wait(14s)
  expect figures(tab) == "10 150 0"
  wait(21s)
  expect figures(tab) == "10 149 1"
}

test "things happen by themselves only while the switch is on" {
  set_time_limit(3m)
  tab = open_page()
  wait(15s)
  expect figures(tab) == "10 150 0"

  tab.click("Life goes on")
  wait(15s)
  expect figures(tab, [:burrows]) != "10" and figures(tab, [:planted]) != "0"
}

test "the guide gives the rules and the keys, and closes again" {
  set_time_limit(3m)
  tab = open_page()
  tab.click("How it works")
  expect tab.has_text(css("dialog"), "the first burrow at or after its color")
  expect tab.has_text(css("dialog"), "Scatter nuts")
  expect tab.has_text(css("dialog"), "Press Lesson to follow one search door by door")
  expect tab.has_text(css("dialog"), "Hop, in a lesson")
  expect tab.has_text(css("dialog"), "Bring back undoes the latest retirement")
  expect tab.has_text(css("dialog"), "Bring back whoever retired last")
  tab.click("Back to the clearing")
  expect tab.count(css("dialog")) == 0
  tab.press("?")
  expect tab.count(css("dialog")) == 1
}

test "chimes are off until they're asked for, and the world goes on while they play" {
  set_time_limit(3m)
  tab = open_page()
  expect tab.attribute("Chimes", "aria-pressed") == "false"
  tab.click("Chimes")
  tab.click("Search")
  wait(12s)
  expect tab.attribute("Chimes", "aria-pressed") == "true" and figures(tab) == "10 149 1"
}

test "a press that began on a button does nothing where it's let go" {
  set_time_limit(3m)
  tab = open_page()
  tab.hover("Dig")
  tab.pointer_down()
  point_at(tab, vec2(0, 0))
  tab.pointer_up()
  expect figures(tab) == "10 150 0"
}

test "a tap shows the hint while the finger is down, and acts when it's lifted" {
  set_time_limit(3m)
  tab = open_page(Screen(370, 800), :finger)

  // In a window this narrow, the ring's radius is 125 pixels. This is its rightmost point.
  Hand.finger.put_down(tab, vec2(310, 400))
  expect tab.texts(css(".hint")) == ["Dig here, and take 8 nuts from Fern"]
  expect figures(tab) == "10 150 0"
  tab.finger_up()
  expect figures(tab) == "11 150 0" and tab.count(css(".hint")) == 0
}

test "the controls fit on a phone" {
  set_time_limit(3m)
  tab = open_page(Screen(360, 700))
  expect not tab.overflows_horizontally(css("main"))
  box = tab.bounding_box(css("nav"))
  expect box.y > 350.0 + 170.0 and box.y + box.height <= 700.0
}

test "no button covers a hoard on a short phone" {
  set_time_limit(3m)
  expect_controls_clear_of_hoards(open_page(), 375, 553)
}

test "on a short touch screen, Sky's nuts are clear of the buttons, and a tap searches for one" {
  set_time_limit(3m)
  (width, height) = each((375, 553), (320, 568), (360, 560))
  tab = open_page(hand: :finger)
  for _ in 0..2 {
    tab.press("l")
    expect_controls_clear_of_hoards(tab, width, height)
  }

  nuts = session.first_world().nuts.bodies.values()
  nut = nuts.first_where(body => body.hue == 188) else panic("no nut has that color")
  Hand.finger.strike(tab, Screen(width, height).pixel_at(nut.at))
  wait(20s)
  expect figures(tab) == "10 149 1"
}

test "no button covers a hoard or leaves the window, whatever its shape" {
  set_time_limit(5m)
  expect_clear_in_every_window(open_page(hand: each(Hand.mouse, Hand.finger)))
}

test "no notice covers a hoard or leaves the window, even when three come at once" {
  set_time_limit(10m)
  tab = open_page(hand: each(Hand.mouse, Hand.finger))
  tab.press("b")
  for _ in 0..152 { tab.press("s") }
  expect_clear_in_every_window(tab)

  // A wide window shows all three, and a phone just the latest.
  tab.resize(1000, 592)
  expect tab.texts(css(".toast")).size == 3
  tab.resize(375, 553)
  expect tab.texts(css(".toast")).size == 1
  expect tab.is_visible("Every hoarded nut is already being sought.")
}

// How many rows the four deeds take, and what their buttons leave out.
fn layout_of_deeds(tab: BrowserTab) -> Text {
  rows = Set.of(tab.bounding_boxes(css("[data-deed]")).map(box => box.y.to_fixed(0))).size
  var words = rows.with_noun("row", "rows")
  if not tab.is_visible(css(".deed svg")) { words.add(", no icons") }
  if not tab.is_visible(css(".deed small")) { words.add(", no tips") }
  words
}

test "a window on either side of each limit gets the layout that controls.css lists" {
  set_time_limit(3m)
  hand = each(Hand.mouse, Hand.finger)
  tab = open_page(hand: hand)
  short = if hand == :finger { 560 } else { 520 }
  for (width, height, expected) in [
    (1000, short, "2 rows, no tips"),
    (1000, short + 1, "4 rows"),
    (900, 600, "4 rows"),
    (899, 600, "1 row"),
    (750, 520, "1 row, no tips"),
    (750, 521, "1 row"),
    (705, 1400, "1 row"),
    (704, 1400, "2 rows"),
    (704, 800, "1 row, no icons"),
    (424, 800, "1 row, no icons"),
    (423, 800, "2 rows"),
    (373, 800, "2 rows"),
    (372, 800, "2 rows, no icons"),
    (340, 651, "2 rows, no icons"),
    (340, 650, "1 row, no icons"),
  ] {
    tab.resize(width, height)
    expect (width, height, layout_of_deeds(tab)) == (width, height, expected)
  }
}
