import ./names { name_of }
import ./plain_ring { PlainRing }
import ./world { World }
import ./session

pub fn in_words(offers: [Offer]) -> List<Text> {
  offers.map(offer => {
    var row = "{offer.way.label} {name_of(offer.end)} {offer.length}°"
    if offer.fault() is some(fault) { row.add(" {fault}") }
    if offer.verdict is some(verdict) { row.add(" {verdict.name}") }
    row
  })
}

test "a way that ends on the color is taken, and one that ends a degree past it overshoots" {
  ring = session.first_world().ring
  expect in_words(offers_at(ring, 12, none))
    == ["next door Amber 36°", "eighth Saffron 58°", "quarter Fern 106°", "half Sky 184°"]
  expect offers_at(ring, 12, 118).map(offer => offer.verdict?.name else "")
    == ["shorter", "shorter", "taken", "overshoots"]
  expect offers_at(ring, 12, 117).map(offer => offer.verdict?.name else "")
    == ["shorter", "taken", "overshoots", "overshoots"]
}

test "every way from a lone burrow goes all the way around" {
  expect offers_at(Ring(30), 30, none).map(offer => offer.length) == [360, 360, 360, 360]
}

test "the ways are those of a plain ring, however it has been dug and retired" (
  first: Hue,
  others: List<Hue>,
  sites: List<Hue>,
  color: Hue?,
) {
  var ring = World([first] + others, []).ring
  var plain = PlainRing(ring.burrows.keys())
  for site in sites {
    if ring.dig(site) {
      plain.dig(site)
    } else {
      _ = ring.retire(ring.keeper_of(site))
      plain.retire(plain.keeper_of(site))
    }
  }

  for here, _ in ring.burrows {
    if color is some(target) and plain.keeper_of(target) == here { continue }
    expect in_words(offers_at(ring, here, color)) == plain.card(here, color)
  }
}
