import shading { vec2 }
import test_tabs { BrowserTab, css, wait }
import ./helpers/reading { figures, is_paused }
import ./helpers/viewer { Hand, click_at, open_page }
import ./layout { door }

with test_tabs

// A lesson is the only way to read a nut's color.
fn nut_hint(tab: BrowserTab) -> Text {
  tab.press("l")
  click_at(tab, door(12))
  Hand.mouse.move_to(tab, vec2(500, 544))
  hint = tab.texts(css(".hint")).join("")
  tab.press("l")
  hint
}

test "a nut that's being sought refuses a second click, and the world stays paused" {
  set_time_limit(3m)
  tab = open_page()
  expect nut_hint(tab) == "Pick this nut's color, 169°"
  Hand.mouse.strike(tab, vec2(500, 544))
  tab.press("p")
  wait(1s)
  Hand.mouse.strike(tab, vec2(500, 544))
  expect tab.texts(css(".hint")) == ["This nut is already being sought"]
  expect tab.is_visible("This nut is already being sought.") and is_paused(tab)
  tab.press("p")
  wait(20s)
  expect figures(tab) == "10 149 1"
  expect not nut_hint(tab).contains("169°")
}

test "a second click on a nut beside a keeper's head doesn't retire the keeper" {
  set_time_limit(5m)
  tab = open_page()
  for _ in 0..42 { tab.press("n") }
  wait(2m)
  Hand.mouse.move_to(tab, vec2(531, 64))
  expect tab.texts(css(".hint")) == ["Search for this nut"]
  Hand.mouse.strike(tab, vec2(531, 64))
  wait(1s)
  Hand.mouse.strike(tab, vec2(531, 64))
  wait(20s)
  expect figures(tab) == "10 399 1"

  // This nut lies behind Poppy's head.
  Hand.mouse.move_to(tab, vec2(541, 66))
  expect tab.has_text(css(".hint"), "Retire Poppy")
}
