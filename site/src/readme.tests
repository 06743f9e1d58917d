// The example in README.md, step by step.
import test_tabs { becomes_true, css, wait }
import ./helpers/reading { card, figures, latest_news }
import ./helpers/viewer { click_at, hop, open_page, point_at }
import ./layout { door }

test "Sky retires and comes back, and a search goes by way of its door" with test_tabs {
  set_time_limit(5m)
  tab = open_page()
  expect figures(tab) == "10 150 0"
  point_at(tab, door(196))
  expect tab.texts(css(".hint")) == ["Retire Sky, and hand 19 nuts to Azure"]
  click_at(tab, door(196))
  expect latest_news(tab) == ["Sky retired", "19 nuts went to Azure."]

  // A reader may be quick, or slow enough for the scouts to have repaired everything.
  wait(each(1s, 30s))
  tab.click("Bring back")
  expect latest_news(tab) == ["Sky came back", "19 nuts came from Azure, and 131 stayed put."]
  wait(1s)
  expect becomes_true(1m, () => figures(tab, [:to_repair]) == "0")

  tab.click("Lesson")
  click_at(tab, door(12))
  point_at(tab, door(250))
  expect tab.texts(css(".hint")) == ["Pick this color, 250°"]
  click_at(tab, door(250))
  expect card(tab) == [
    "At Poppy, 238° to go to reach 250°",
    "next door Amber 36° shorter",
    "eighth Saffron 58° shorter",
    "quarter Fern 106° shorter",
    "half Sky 184° taken",
  ]

  hop(tab, times: 3)
  expect card(tab)
    == ["Reached the keeper of 250°", "3 hops and no dead ends Poppy → Sky → Azure → Indigo"]
}
