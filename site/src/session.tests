import test_tabs { BrowserTab, css, wait }
import ./layout { door }
import ./looking { click_at, open_clearing }

with test_tabs

fn double_click_at(tab: BrowserTab, at: Vec2, gap: Duration) {
  click_at(tab, at)
  wait(gap)
  click_at(tab, at)
}

test "a double click in a fast world leaves the new burrow standing" {
  set_time_limit(3m)
  tab = open_clearing()
  tab.click("Fast")
  double_click_at(tab, door(242), 400ms)
  expect tab.texts(css("dd"))[0] == "11"
}

test "a double click digs, retires or searches just once, at any pace and however quick it is" {
  set_time_limit(5m)
  tab = open_clearing()
  var nuts = first_world().nuts.bodies.values().filter(body => 70 < body.hue <= 196)
  for chosen in Pace.all {
    for gap in [0ms, 150ms, 450ms] {
      nut = nuts.pop() else panic("there are too few nuts")
      for (at, burrows) in [(door(242), "11"), (nut.at, "11"), (door(242), "10")] {
        tab.click(chosen.label)
        double_click_at(tab, at, gap)
        expect tab.texts(css("dd"))[0] == burrows
        tab.click("Fast")
        wait(600ms)
      }
    }
  }

  wait(8s)
  expect tab.texts(css("dd"))[..3] == ["10", "138", "12"]
}
