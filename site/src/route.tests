// A ring whose shortcuts are all up to date.
fn settled(burrows: [Hue]) -> Ring {
  var ring = Ring(burrows[0])
  for burrow in burrows[1..] { _ = ring.dig(burrow) }
  for burrow in ring.burrows.keys() {
    for reach in Reach.all { ring.repair(burrow, reach) }
  }

  ring
}

fn stops(ring: Ring, start: Hue, target: Hue) -> List<Hue> {
  var visited = List<Hue>(), here = start
  while next_stop(ring, here, target) is some(stop) {
    visited.push(stop)
    here = stop
  }

  visited
}

const every_15_degrees: List<Hue> = List.filled_by(24, k => k * 15)

test "a runner goes a half, a quarter and an eighth of the way, and then from door to door" {
  expect stops(settled(every_15_degrees), 0, 340) == [180, 270, 315, 330, 345]
}

test "a shortcut may land on the color, but not past it" {
  ring = settled(every_15_degrees)
  expect stops(ring, 300, 120) == [120]
  expect stops(ring, 300, 119) == [30, 75, 90, 105, 120]
}

test "a runner at the right burrow stays there" {
  expect stops(settled([10, 200]), 10, 201).is_empty()
  expect stops(settled([10]), 10, 11).is_empty()
}

test "a new burrow is found before anyone has a shortcut to it, and sooner afterward" {
  var ring = settled([0, 50, 100, 250])
  expect ring.dig(190)
  expect stops(ring, 0, 190) == [100, 190]
  ring.repair(0, :half)
  expect stops(ring, 0, 190) == [190]
}

test "a shortcut leads to a retired burrow until the keeper hears of it" {
  var ring = settled([0, 50, 100, 190, 250])
  expect ring.retire(190)
  expect next_stop(ring, 0, 240) == 190
  ring.forget(0, 190)
  expect stops(ring, 0, 240) == [100, 250]
}

test "on a settled ring, any color is at most five hops away" (
  others: List<Hue>,
  start: Hue,
  target: Hue,
) {
  ring = settled([start] + others)
  way = stops(ring, start, target)
  expect way.size <= 5 and (way.last() else start) == ring.keeper_of(target)
}

test "a shortcut that ends short of next door can only lead to a ruin, so it isn't taken" {
  var ring = settled([100, 190, 250])
  expect ring.retire(190) and ring.burrows[100].quarter == 190
  expect stops(ring, 100, 230) == [250]
}
