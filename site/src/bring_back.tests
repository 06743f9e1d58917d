// Bringing a keeper back, as it's seen on the page.
import test_tabs { becomes_true, wait }
import ./layout { door }
import ./helpers/fitting { expect_controls_clear_of_hoards }
import ./helpers/reading { Figure, card, figures, is_paused, latest_news }
import ./helpers/viewer { click_at, hold, hop, open_page, phone, pick, tap_at }

with test_tabs

const nobody = "There's nobody to bring back."

test "with nobody to bring back, the page says so and stays paused" {
  set_time_limit(3m)
  tab = open_page()
  tab.press("p")
  tab.press("b")
  expect tab.is_visible(nobody) and is_paused(tab) and figures(tab) == "10 150 0"
}

test "only the latest retirement is undone, and only once, however long B is held" {
  set_time_limit(3m)
  tab = open_page()
  click_at(tab, door(196))
  click_at(tab, door(222))
  hold(tab, "b", 5)
  expect latest_news(tab) == ["Azure came back", "30 nuts came from Indigo, and 120 stayed put."]
  expect figures(tab) == "9 150 0" and not tab.is_visible(nobody)
  tab.press("b")
  expect figures(tab) == "9 150 0" and tab.is_visible(nobody)
}

test "a keeper isn't brought back on top of a newcomer, and the page says why" {
  set_time_limit(3m)
  tab = open_page()
  click_at(tab, door(196))
  wait(2s)
  click_at(tab, door(each(182, 196)))
  tab.click("Pause")
  tab.click("Bring back")
  expect tab.is_visible("There's no room to bring Sky back.")
  expect is_paused(tab) and figures(tab) == "10 150 0"
}

test "life doesn't dig where Sky was, so whoever retired last comes back 35 seconds later" {
  set_time_limit(8m)
  tab = open_page()
  for seconds in 1..=10 {
    tab.reload()
    wait(1s * seconds)
    click_at(tab, door(196))
    expect latest_news(tab)[0] == "Sky retired"
    wait(35s)
    tab.press("b")
    expect (seconds, latest_news(tab)[0].ends_with("came back")) == (seconds, true)
  }
}

test "the card follows a keeper who comes back, and who still knows its shortcuts" {
  set_time_limit(5m)
  tab = open_page()
  tab.click("Lesson")
  pick(tab, door(12), door(250))
  click_at(tab, door(196))
  tab.click("Fast")
  wait(20s)
  expect figures(tab, [:to_repair]) == "5" and card(tab)[4] == "half Sky 184° ruin taken"

  tab.press("b")
  wait(400ms)
  expect figures(tab, Figure.all) == "10 150 0 0" and card(tab)[4] == "half Sky 184° taken"
  hop(tab)
  expect card(tab)[1..] == [
    "next door Azure 26° taken",
    "eighth Indigo 66° overshoots",
    "quarter Orchid 109° overshoots",
    "half Amber 212° overshoots",
  ]

  tab.press("b")
  expect tab.is_visible(nobody)
}

test "a keeper comes back while a lesson is choosing, and scouts mend what that outdates" {
  set_time_limit(5m)
  tab = open_page()
  click_at(tab, door(196))
  tab.click("Fast")
  wait(400ms)
  expect figures(tab, [:to_repair]) == "5"
    and becomes_true(30s, () => figures(tab, [:to_repair]) == "0")

  tab.click("Lesson")
  tab.press("b")
  wait(400ms)
  click_at(tab, door(12))
  expect figures(tab, [:to_repair]) == "5" and card(tab)[4] == "half Azure 210° outdated"
  tab.click("Lesson")
  expect becomes_true(30s, () => figures(tab, [:to_repair]) == "0")
}

test "a finger brings a keeper back on a phone, with the lesson closed or open" {
  set_time_limit(5m)
  tab = open_page(phone, :finger)
  expect_controls_clear_of_hoards(tab, 390, 750)
  for has_lesson in [false, true] {
    tap_at(tab, door(150))
    if has_lesson { tab.tap("Lesson") }
    tab.tap("Pause")
    expect figures(tab) == "9 150 0" and is_paused(tab)
    tab.tap("Bring back")
    expect figures(tab) == "10 150 0" and not is_paused(tab)
    expect_controls_clear_of_hoards(tab, 390, 750)
    if has_lesson { tab.tap("Lesson") }
    expect latest_news(tab) == ["Mint came back", "13 nuts came from Sky, and 137 stayed put."]
    wait(2s)
  }
}
