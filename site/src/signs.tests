import test_tabs { BrowserTab, css, wait }
import ./layout { door }
import ./helpers/viewer { click_at, desk, hop, middle_of, open_page, phone, pick }
import ./world { World }

with test_tabs

fn expect_readable(tab: BrowserTab) {
  boxes = tab.bounding_boxes(css(".sign"))
  for k, box in boxes {
    expect box.height >= 13.0 and not boxes[..k].any(other => box.overlaps(other))
  }

  expect not tab.overflows_horizontally(css(".sign"))
}

test "each burrow shows its name and the ways that end there, for as long as the lesson is open" {
  set_time_limit(5m)
  tab = open_page()
  tab.click("Lesson")
  expect tab.texts(css(".sign")).join(" ")
    == "Poppy Amber Saffron Fern Mint Sky Azure Indigo Orchid Peony"

  // A sign is nearer to its own door than to any other.
  burrows = session.first_world().ring.burrows.keys().sorted()
  for k, box in tab.bounding_boxes(css(".sign")) {
    middle = middle_of(box)
    expect burrows.min_by(burrow => (desk.pixel_at(door(burrow)) - middle).length()) == burrows[k]
  }

  pick(tab, door(12), door(250))
  click_at(tab, door(196))
  expect tab.texts(css(".sign:has(.way)"))
    == ["Amber next door", "Saffron eighth", "Fern quarter", "Sky's ruin half"]
  expect tab.texts(css(".way.taken")) == ["half"]
  hop(tab)
  expect tab.texts(css(".sign:has(.way)"))
    == ["Amber next door half", "Saffron eighth", "Fern quarter"]
  expect tab.texts(css(".way.taken")) == ["quarter"]
  tab.click("Lesson")
  expect tab.count(css(".sign")) == 0
}

test "all ten names can be read on a phone, at each door of a run" {
  set_time_limit(5m)
  tab = open_page()
  tab.click("Lesson")
  pick(tab, door(12), door(250))
  tab.resize(phone.width, phone.height)
  wait(200ms)
  for _ in 0..4 {
    expect tab.count(css(".name")) == 10
    expect_readable(tab)
    hop(tab)
  }
}

test "no sign covers another on a phone, however crowded the ring is" (
  others: List<Hue>,
  turn: Hue,
) {
  for burrows in [[turn] + others, List.filled_by(24, k => wheel.turned(turn, k * 15))] {
    ring = World(burrows, []).ring
    signs = signs_for(ring.burrows.keys(), ways.offers_at(ring, turn, none), 8.5)
    expect signs.map(sign => sign.door) == ring.burrows.keys().sorted()
    for k, sign in signs {
      expect not signs[..k].any(other => sign.patch.overlaps(other.patch))
    }
  }
}
