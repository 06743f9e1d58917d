import shading { vec2 }
import test_tabs { BrowserTab, css, wait }
import ./helpers/reading { figures, is_paused, latest_news }
import ./helpers/viewer { Hand, click_at, open_page }
import ./layout { door }

with test_tabs

// The hint and a notice both give the reason, and the world is still paused.
fn expect_refused(tab: BrowserTab, reason: Str) {
  expect tab.texts(css(".hint")) == [reason] and tab.is_visible("{reason}.") and is_paused(tab)
}

// A lesson is the only way to read a nut's color.
fn nut_hint(tab: BrowserTab) -> Text {
  tab.press("l")
  click_at(tab, door(12))
  Hand.mouse.move_to(tab, vec2(500, 544))
  hint = tab.texts(css(".hint")).join("")
  tab.press("l")
  hint
}

test "a nut that's being sought refuses a second click, and the world stays paused" {
  set_time_limit(3m)
  tab = open_page()
  expect nut_hint(tab) == "Pick this nut's color, 169°"
  Hand.mouse.strike(tab, vec2(500, 544))
  tab.press("p")
  wait(1s)
  Hand.mouse.strike(tab, vec2(500, 544))
  expect_refused(tab, "This nut is already being sought")
  tab.press("p")
  wait(20s)
  expect figures(tab) == "10 149 1"
  expect not nut_hint(tab).contains("169°")
}

test "a second click on a nut beside a keeper's head doesn't retire the keeper" {
  set_time_limit(5m)
  tab = open_page()
  for _ in 0..42 { tab.press("n") }
  wait(2m)
  Hand.mouse.move_to(tab, vec2(531, 64))
  expect tab.texts(css(".hint")) == ["Search for this nut"]
  Hand.mouse.strike(tab, vec2(531, 64))
  wait(1s)
  Hand.mouse.strike(tab, vec2(531, 64))
  wait(20s)
  expect figures(tab) == "10 399 1"

  // This nut lies behind Poppy's head.
  Hand.mouse.move_to(tab, vec2(541, 66))
  expect tab.has_text(css(".hint"), "Retire Poppy")
}

test "a nut that's changing hands refuses a click, and none is planted" {
  set_time_limit(3m)
  tab = open_page(frame_rate: 10)
  Hand.mouse.strike(tab, vec2(445, 488))
  wait(300ms)
  tab.press("p")
  Hand.mouse.strike(tab, vec2(500, 544))
  expect_refused(tab, "This nut is changing hands")
  tab.press("p")
  wait(20s)
  expect figures(tab) == "9 150 0"
}

test "a full ring refuses a click on the grass" {
  set_time_limit(5m)
  tab = open_page()
  for _ in 0..41 { tab.press("n") }
  expect figures(tab) == "10 396 0"
  tab.press("n")
  expect figures(tab) == "10 400 0"

  tab.press("p")
  Hand.mouse.move_to(tab, vec2(500, 296))
  expect tab.texts(css(".hint")) == ["The ring can't hold any more nuts"]
  Hand.mouse.strike(tab, vec2(500, 296))
  expect_refused(tab, "The ring can't hold any more nuts")
  expect figures(tab) == "10 400 0"
}

test "a crowded ring refuses D" {
  set_time_limit(5m)
  tab = open_page()
  for _ in 0..30 { tab.press("d") }
  wait(5s)
  tab.press("p")
  before = figures(tab)
  expect tab.count(css(".toast")) == 0
  tab.press("d")
  expect tab.is_visible("There's no room to dig.") and figures(tab) == before and is_paused(tab)
}

test "a click on a rising mound is ignored without a word, and a later one retires it" {
  set_time_limit(3m)
  (tab, lime) = (open_page(), vec2(700, 296))
  Hand.mouse.strike(tab, lime)
  expect latest_news(tab)[0] == "Lime dug a burrow"
  wait(600ms)
  Hand.mouse.strike(tab, lime)
  expect tab.count(css(".hint, .toast")) == 0 and figures(tab) == "11 150 0"
  wait(2s)
  Hand.mouse.strike(tab, lime)
  expect latest_news(tab) == ["Lime retired", "8 nuts went to Fern."]
}
