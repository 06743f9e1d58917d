import shading { vec2 }
import test_tabs { BrowserTab, becomes_true, css, wait }
import ./layout { door }
import ./helpers/fitting { expect_clear_in_every_window, expect_controls_clear_of_hoards }
import ./helpers/reading { Figure, card, figures, is_paused }
import ./helpers/viewer {
  Hand, await_runner, click_at, hold, hop, open_page, phone, pick, steer_to, tap_at,
}

with test_tabs

// Nothing on the card has to be scrolled to, and it's clear of the ring.
fn expect_on_phone(tab: BrowserTab, lines: [Text]) {
  expect card(tab) == lines and not tab.overflows_horizontally(css(".words"))
  frame = tab.bounding_box(css(".lesson"))
  for box in tab.bounding_boxes(css(".lesson p, .lesson tbody tr, .lesson button")) {
    expect box.y >= frame.y and box.y + box.height <= frame.y + frame.height
  }

  expect_controls_clear_of_hoards(tab, 390, 750)
}

test "a finger follows a search from door to door on a phone" {
  set_time_limit(5m)
  tab = open_page(phone, :finger)
  tab.tap("Lesson")
  tap_at(tab, door(242))
  tap_at(tab, vec2(0, 0))
  expect_on_phone(tab, ["Touch a burrow to pick the starting door."])

  tap_at(tab, door(150))
  tap_at(tab, door(12))
  tab.tap("Hop")
  wait(1s)
  expect_on_phone(tab, [
    "At Poppy's door",
    "next door Amber 36°",
    "eighth Saffron 58°",
    "quarter Fern 106°",
    "half Sky 184°",
    "Now touch the wheel or a nut, to pick a color.",
  ])

  tap_at(tab, door(250))
  expect_on_phone(tab, [
    "At Poppy, 238° to go to reach 250°",
    "next door Amber 36° shorter",
    "eighth Saffron 58° shorter",
    "quarter Fern 106° shorter",
    "half Sky 184° taken",
  ])

  tab.tap("Hop")
  expect card(tab) == ["Hopping to Sky…"]
  await_runner(tab)
  expect_on_phone(tab, [
    "At Sky, 54° to go to reach 250°",
    "next door Azure 26° taken",
    "eighth Indigo 66° overshoots",
    "quarter Orchid 109° overshoots",
    "half Amber 212° overshoots",
  ])

  tab.tap("Hop")
  await_runner(tab)
  expect_on_phone(tab, [
    "At Azure, 28° to go to reach 250°",
    "next door Indigo 40° taken",
    "eighth Orchid 83° overshoots",
    "quarter Peony 112° overshoots",
    "half Amber 186° overshoots",
    "Next door passes 250°, but keeps that color.",
  ])

  tab.tap("Hop")
  await_runner(tab)
  expect_on_phone(tab, [
    "Reached the keeper of 250°",
    "3 hops and no dead ends Poppy → Sky → Azure → Indigo",
  ])
  expect figures(tab) == "10 150 0"
}

test "the card marks a ruin, counts the dead end, and shows the last result beside a rerun" {
  set_time_limit(5m)
  tab = open_page()
  tab.click("Lesson")
  tab.click("Fast")
  pick(tab, door(12), door(250))
  hop(tab, times: 3)
  click_at(tab, door(196))
  wait(20s)
  expect figures(tab, Figure.all) == "9 150 0 5"

  tab.click("Again")
  expect card(tab)[4] == "half Sky 184° ruin taken"
  hop(tab)
  expect card(tab)[3..5] == ["quarter Fern 106° taken", "half Amber 36° outdated shorter"]
  hop(tab, times: 3)
  expect card(tab)[1..] == [
    "3 hops and 1 dead end Poppy → Fern → Azure → Indigo",
    "Last time: 3 hops and no dead ends, Poppy → Sky → Azure → Indigo",
  ]

  tab.click("Repair")
  expect becomes_true(20s, () => figures(tab, [:to_repair]) == "0")
  tab.click("Again")
  hop(tab, times: 2)
  expect card(tab)[1] == "2 hops and no dead ends Poppy → Azure → Indigo"
}

test "a nut lends its color, and the card follows the ring" {
  set_time_limit(5m)
  tab = open_page()
  tab.click("Lesson")
  nuts = session.first_world().nuts.bodies.values()
  for (color, first_line) in [(118, "106"), (116, "104"), (119, "107")] {
    nut = nuts.first_where(body => body.hue == color) else panic("no nut has that color")
    tab.click("Choose")
    pick(tab, door(12), nut.at)
    expect card(tab)[0] == "At Poppy, {first_line}° to go to reach {color}°"
  }

  click_at(tab, door(48))
  expect card(tab)[1] == "next door Saffron 58° shorter"
  click_at(tab, door(12))
  expect card(tab) == ["That keeper has retired, so the runner goes to the heir."]
  await_runner(tab)
  expect card(tab)[0] == "At Saffron, 49° to go to reach 119°" and figures(tab) == "8 150 0"
}

test "the arrows and Enter choose, with hints, while the old keys still work" {
  set_time_limit(5m)
  tab = open_page()
  tab.click("Lesson")
  steer_to(tab, 7, -33)
  expect tab.texts(css(".hint")) == ["Start at Poppy's door"]
  tab.press("enter")
  tab.press("escape")
  tab.press("n")
  steer_to(tab, -31, 11)
  expect tab.texts(css(".hint")) == ["Pick this color, 250°"]

  // A second Enter that's as quick as a double click doesn't dig.
  tab.press("enter")
  tab.press("enter")
  expect card(tab)[0] == "At Poppy, 238° to go to reach 250°" and figures(tab) == "10 156 0"
  tab.press_in("Hop", "enter")
  await_runner(tab)
  tab.press("enter")
  expect card(tab) == ["Hopping to Azure…"]
}

test "picking, Hop, Again and Repair set a paused world going, and nothing else on the card does" {
  set_time_limit(5m)
  tab = open_page()
  tab.click("Lesson")
  tab.click("Pause")
  click_at(tab, vec2(0, 0))
  for label in ["Hop", "Again", "Choose", "Lesson", "Lesson"] {
    wait(600ms)
    tab.click(label)
  }

  expect is_paused(tab)
  for at in [door(12), door(250)] {
    click_at(tab, at)
    expect not is_paused(tab)
    tab.click("Pause")
  }

  for label in ["Hop", "Again", "Repair"] {
    tab.click(label)
    expect not is_paused(tab)
    tab.click("Pause")
  }
}

test "life waits for a lesson, held keys act once, and closing in the middle of a hop frees it" {
  set_time_limit(8m)
  tab = open_page()
  tab.click("Life goes on")
  hold(tab, "l", 11)
  tab.click("Fast")
  wait(100s)
  expect figures(tab) == "10 150 0" and tab.is_checked("Life goes on")

  pick(tab, door(12), door(250))
  tab.press("p")
  tab.key_down("h")
  for _ in 0..20 {
    wait(500ms)
    tab.key_repeat("h")
  }

  tab.key_up("h")
  expect not is_paused(tab) and card(tab)[0] == "At Sky, 54° to go to reach 250°"

  click_at(tab, door(150))
  tab.press("h")
  wait(200ms)
  expect card(tab) == ["Hopping to Azure…"]
  tab.press("l")
  expect tab.count(css(".lesson")) == 0
  expect becomes_true(1m, () => tab.has_text(css("ol"), "repaired a shortcut"))
  expect becomes_true(30s, () => figures(tab, [:planted]) != "0")
}

test "neither the card nor its buttons cover a hoard or leave the window, whatever its shape" {
  set_time_limit(8m)
  tab = open_page(hand: each(Hand.mouse, Hand.finger))
  tab.click("Lesson")
  pick(tab, door(222), door(250))
  hop(tab)
  tab.click("Again")
  expect card(tab).size == 7
  expect_clear_in_every_window(tab)
}
