import shading { vec2 }
import test_tabs { css, open_tab, wait }
import ./art/forest
import ./helpers/worlds { run_for }
import ./layout { door, place }
import ./helpers/looking { look, look_across, look_along, look_around, open_drawn, watch }
import ./helpers/reading { Figure, figures }
import ./helpers/viewer { click_at, point_at }

with test_tabs

test "the wheel runs clockwise from red through green to blue, on dark moss" {
  set_time_limit(3m)
  tab = open_drawn()
  expect look(tab, place(0, 98)).is_red()
  expect look(tab, place(135, 98)).is_green()
  expect look(tab, place(240, 98)).is_blue()
  moss = look(tab, vec2(30, 10))
  expect 20 < moss.brightness() < 110 and moss.g > moss.r
}

test "a mound's doorway is lit in its color, and its arc's ribbon leads up to it" {
  set_time_limit(3m)
  tab = open_drawn()
  expect look(tab, door(12) + vec2(0, 3)).is_red()
  expect look(tab, door(118) + vec2(0, 3)).is_green()

  // The mound's moss covers the red leaves of the wheel.
  moss = look(tab, door(12) + vec2(-5, -4.5))
  expect moss.g > moss.r + 20

  // The wheel is yellow at 95 degrees, but that's in the arc of the green burrow at 118.
  expect look(tab, place(95, 92.6)).is_green()
}

test "a keeper sits on each mound" {
  set_time_limit(3m)
  tab = open_drawn()
  expect look(tab, door(222) + vec2(-2, -10.5)).is_fur()
  expect look(tab, door(150) + vec2(2, -10.5)).is_fur()
}

test "nuts are hoarded in their own colors behind the burrows, with bare ground between" {
  set_time_limit(3m)
  tab = open_drawn()
  expect look_around(tab, place(10, 124)).any(seen => seen.is_red())
  expect look_around(tab, place(222, 124)).any(seen => seen.is_blue())
  expect look_around(tab, place(232, 124)).all(seen => seen.brightness() < 110)
}

test "a faint thread follows each shortcut" {
  set_time_limit(3m)
  tab = open_drawn()

  // A quarter of the way around from 12 is 102, whose keeper is at 118.
  on_thread = door(12).mix(door(118), 0.2)
  expect look_across(tab, on_thread).any(seen => seen.r > look(tab, on_thread + vec2(3, 0)).r + 30)
}

test "leaves and fireflies stand out from the dark floor of the forest" {
  set_time_limit(3m)
  tab = open_drawn()
  greens = List.filled_by(12, k => look(tab, vec2(165 + F32(k) * 2, 8)).g)
  expect greens.any(green => green > 75) and greens.any(green => green < 45)

  in_view = forest.fireflies(1.9).filter(fly => fly.at.x.abs() < 240 and fly.at.y.abs() < 140)
  brightest = in_view.max_by(fly => fly.color.r) else panic("no firefly is in view")
  expect look_around(tab, brightest.at).any(seen => seen.r > 170 and seen.g > 170)
}

test "digging makes a burrow and a hoard, where the hint said that it would" {
  set_time_limit(3m)
  tab = open_drawn()
  point_at(tab, door(242))
  expect tab.texts(css(".hint")) == ["Dig here, and take 8 nuts from Indigo"]

  click_at(tab, door(242))
  watch(tab, 5s)
  expect look(tab, door(242) + vec2(-2, -10.5)).is_fur()
  expect look_around(tab, place(233, 124)).any(seen => seen.is_blue())
}

test "a retired keeper trots away, and leaves a dark ruin with no nuts leading up to it" {
  set_time_limit(3m)
  tab = open_drawn()
  expect look_around(tab, place(216, 124)).any(seen => seen.is_blue())
  click_at(tab, door(222))
  watch(tab, 2s)
  expect look_around(tab, place(222, 144) - vec2(0, 5)).any(seen => seen.is_fur())

  watch(tab, 3s)
  expect not look(tab, door(222) + vec2(-2, -10.5)).is_fur()
  expect not look(tab, door(222) + vec2(0, 3)).is_blue()
  expect look_around(tab, place(216, 124)).all(seen => seen.brightness() < 110)
}

test "a keeper who comes back sits on its mound again, with its nuts leading up to it" {
  set_time_limit(3m)
  tab = open_drawn()
  click_at(tab, door(222))
  watch(tab, 5s)
  tab.press("b")
  watch(tab, 6s)
  expect look(tab, door(222) + vec2(-2, -10.5)).is_fur()
  expect look_around(tab, place(216, 124)).any(seen => seen.is_blue())
}

test "a shortcut to a ruin is dashed in red, until it's repaired" {
  set_time_limit(3m)
  tab = open_drawn()
  click_at(tab, door(222))
  watch(tab, 1s)
  dashes = look_along(tab, door(118), door(222), 12)
  expect dashes.any(seen => seen.is_red()) and not dashes.all(seen => seen.is_red())

  watch(tab, 12s)
  expect not look_along(tab, door(118), door(222), 12).any(seen => seen.is_red())
}

// The same touches give the same luck, so a twin of the page's world says where to look.
test "scattered nuts land in the clearing, and runners come for them" {
  set_time_limit(12m)
  tab = open_drawn()
  var twin = session.first_world()
  click_at(tab, vec2(0, 0))
  twin.scatter(vec2(0, 0), 6)
  watch(tab, 1500ms)
  run_for(edit twin, 1500ms)
  fallen = twin.nuts.bodies.values().filter(body => body.stage is :lying)
  expect fallen.size == 6 and fallen.all(body => look(tab, body.at).is_tinted(body.hue))

  watch(tab, 1s)
  run_for(edit twin, 1s)
  porter = twin.runners.min_by(runner => runner.at.length()) else panic("nobody came")
  expect porter.at.length() < 60
  expect look_around(tab, porter.feet() - vec2(0, 5)).any(seen => seen.is_fur())
}

test "a search draws bright chords, which fade and leave a flower" {
  set_time_limit(12m)
  tab = open_drawn()
  var twin = session.first_world()
  sought = twin.nuts.bodies[1]
  click_at(tab, sought.at)
  twin.search(1)
  watch(tab, 4s)
  run_for(edit twin, 4s)
  on_chord = twin.chords[0].from.mix(twin.chords[0].to, 0.4)
  expect look(tab, on_chord).brightness() > 220 and look(tab, on_chord).is_tinted(sought.hue)

  watch(tab, 12s)
  run_for(edit twin, 12s)

  // The nut is green, and the thread that's left where the chord was is violet.
  expect look(tab, on_chord).g < 150
  expect look_around(tab, twin.garden.flowers[0].at).count(seen => seen.is_tinted(sought.hue)) >= 3
}

test "a ripple spreads from a new burrow, and passes" {
  set_time_limit(3m)
  tab = open_drawn()
  ray = List.filled_by(9, k => place(87, 107 + F32(k)))
  expect ray.all(at => look(tab, at).brightness() < 120)
  click_at(tab, door(95))
  watch(tab, 300ms)

  // By now it's about 18 units out, on the bare ground between two hoards.
  expect ray.any(at => look(tab, at).brightness() > 170)
  watch(tab, 1s)
  expect ray.all(at => look(tab, at).brightness() < 120)
}

test "the almanac counts the ring, and says what moved" {
  set_time_limit(3m)
  tab = open_drawn()
  expect figures(tab, Figure.all) == "10 150 0 0" and tab.count(css("li")) == 0

  click_at(tab, door(242))
  click_at(tab, door(70))
  click_at(tab, door(334))
  wait(200ms)

  // Four shortcuts lead to the ruins, three pass the newcomer, and its own three lead next door.
  expect figures(tab, Figure.all) == "9 150 0 10"
  expect tab.texts(css("li strong")) == ["Peony retired", "Saffron retired", "Iris dug a burrow"]
  expect tab.texts(css("li small")) == [
    "12 nuts went to Poppy.",
    "10 nuts went to Fern.",
    "8 nuts came from Indigo, and 142 stayed put.",
  ]
}

test "hovering shows a ghost of the burrow, and brightens only the nuts that would move" {
  set_time_limit(3m)
  tab = open_drawn()
  nuts = session.first_world().nuts.bodies.values()
  leaving = nuts.first_where(body => 222 < body.hue <= 230) else panic("no nut would leave")
  staying = nuts.first_where(body => 255 < body.hue <= 262) else panic("no nut would stay")
  places = [door(242) + vec2(0, -6), leaving.at, staying.at]
  before = places.map(at => look(tab, at).g)

  point_at(tab, door(242))
  watch(tab, 200ms)
  after = places.map(at => look(tab, at).g)
  expect after[0] != before[0] and look(tab, places[0]).g > look(tab, places[0]).b
  expect after[1] > before[1] + 15 and (after[2] - before[2]).abs() < 8
}

test "a shortcut that a new burrow has outdated is dashed in white" {
  set_time_limit(3m)
  tab = open_drawn()

  // Halfway around from 262 is 82, whose keeper was at 118.
  click_at(tab, door(90))
  watch(tab, 1s)
  dashes = look_along(tab, door(262), door(118), 12).map(seen => min(seen.r, min(seen.g, seen.b)))
  expect dashes.any(whiteness => whiteness > 130) and dashes.any(whiteness => whiteness < 70)
}

test "a beacon closes in on a nut that's sought" {
  set_time_limit(3m)
  tab = open_drawn()
  nuts = session.first_world().nuts.bodies.values()
  sought = nuts.max_by(body => body.at.x) else panic("there are no nuts")
  beside = List.filled_by(10, k => sought.at + vec2(3.5 + F32(k) / 2, 0))
  expect beside.all(at => look(tab, at).brightness() < 130)

  click_at(tab, sought.at)
  watch(tab, 1400ms)
  expect beside.any(at => look(tab, at).brightness() > 170)
}

test "the world is still there after the GPU has been taken away" {
  set_time_limit(3m)
  tab = open_drawn()
  click_at(tab, door(242))
  tab.lose_gpu(missing_for: 1s)
  watch(tab, 8s)
  expect look(tab, door(242) + vec2(-2, -10.5)).is_fur()
}

test "a browser without a GPU is told so" {
  set_time_limit(3m)
  tab = open_tab("/")
  wait(100ms)
  expect tab.is_visible("This page needs a browser that has WebGPU.")
}

test "a lesson shows its runner, its color and its ways, and keeps its chords lit until it closes" {
  set_time_limit(5m)
  tab = open_drawn()
  (on_half, on_quarter) = (door(12).mix(door(196), 0.4), door(12).mix(door(118), 0.8))
  (on_runner, on_mark) = (door(12) + vec2(6, -1), place(250, 100))
  expect not look(tab, on_runner).is_fur() and look(tab, on_mark).r < 150

  tab.click("Lesson")
  click_at(tab, door(12))
  click_at(tab, door(250))
  watch(tab, 1s)
  expect look(tab, on_runner).is_fur() and look(tab, on_mark).r > 220
  expect look(tab, on_half).r > 220 and look(tab, on_half).b < 170
  expect look_across(tab, on_quarter).any(seen => min(seen.r, min(seen.g, seen.b)) > 170)

  // A search's chord would have faded by now.
  tab.press("h")
  watch(tab, 15s)
  expect look(tab, on_half).b > 220 and look(tab, on_quarter).b < 150
  expect look(tab, door(196) + vec2(0, -1)).is_fur()

  tab.press("l")
  watch(tab, 200ms)
  expect look(tab, on_half).b < 150 and look(tab, on_mark).r < 150
  expect not look(tab, door(196) + vec2(0, -1)).is_fur()
}
