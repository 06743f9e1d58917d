import test_tabs { BrowserTab, css, wait }
import ./layout { door }
import ./looking { click_at, open_clearing }

with test_tabs

fn double_click_at(tab: BrowserTab, at: Vec2, gap: Duration) {
  click_at(tab, at)
  wait(gap)
  click_at(tab, at)
}

test "a double click in a fast world leaves the new burrow standing" {
  set_time_limit(3m)
  tab = open_clearing()
  tab.click("Fast")
  double_click_at(tab, door(242), 400ms)
  expect tab.texts(css("dd"))[0] == "11"
}
