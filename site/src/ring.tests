fn ring_of(burrows: [Hue], nuts: [Hue]) -> Ring {
  var ring = Ring(burrows[0])
  for burrow in burrows[1..] { expect ring.dig(burrow) }
  for hue in nuts { _ = ring.scatter(hue) }
  ring
}

fn keepers(ring: Ring) -> List<Hue> { ring.nuts.values().map(nut => nut.keeper) }

test "a nut belongs to the first burrow at or after its color, around the top of the wheel too" {
  expect keepers(ring_of([200, 40, 300], [39, 40, 41, 300, 301, 0])) == [40, 40, 200, 300, 40, 40]
}

test "a new burrow takes the nuts in its arc, and no others" {
  var ring = ring_of([40, 200], [40, 41, 100, 101, 200, 201])
  expect ring.dig(100)
  expect keepers(ring) == [40, 100, 100, 200, 200, 40]
}

test "a retiring burrow hands its nuts next door" {
  var ring = ring_of([40, 200, 300], [10, 100, 250])
  expect ring.retire(300)
  expect keepers(ring) == [40, 200, 40]
}

test "a burrow needs elbow room, and the last one stays" {
  var ring = ring_of([5], [100])
  expect not ring.dig(5) and not ring.dig(19) and not ring.dig(351)
  expect not ring.retire(5) and not ring.retire(6)
  expect ring.dig(350) and ring.dig(20)
}

test "a repair finds a burrow that's exactly its reach away, and passes one that's a degree short" {
  var exact = ring_of([300, 345, 30, 120, 200], [])
  var short = ring_of([300, 344, 10, 29, 60, 119, 200], [])
  for reach in Reach.all {
    exact.repair(300, reach)
    short.repair(300, reach)
  }

  expect exact.burrows[300] == Shortcuts { half: 120, quarter: 30, eighth: 345 }
  expect short.burrows[300] == Shortcuts { half: 200, quarter: 60, eighth: 10 }
}

test "a newcomer's shortcuts all lead next door, and nobody else's change" {
  var ring = ring_of([40, 100, 250], [])
  for reach in Reach.all { ring.repair(40, reach) }
  before = ring.burrows
  expect ring.dig(300)
  expect ring.burrows[300] == Shortcuts { half: 40, quarter: 40, eighth: 40 }
  expect before.all((burrow, known) => ring.burrows[burrow] == known)
}

test "hearing of a dead end sends that keeper's shortcuts to it next door, and no others" {
  var ring = ring_of([40, 60, 100, 250], [])
  for reach in Reach.all {
    ring.repair(40, reach)
    ring.repair(100, reach)
  }

  expect ring.retire(250)
  ring.forget(40, 250)
  expect ring.burrows[40] == Shortcuts { half: 60, quarter: 60, eighth: 100 }
  expect ring.burrows[100] == Shortcuts { half: 40, quarter: 250, eighth: 250 }
}

test "only the keeper who retired last comes back, once, and with the shortcuts that it left with" {
  var ring = ring_of([40, 100, 200, 300], [10, 90, 150, 250])
  expect not ring.bring_back()
  ring.repair(100, :half)
  expect ring.retire(300) and ring.retire(100) and not ring.retire(7)
  expect ring.bring_back() and not ring.bring_back()
  expect ring.burrows.keys().sorted() == [40, 100, 200] and keepers(ring) == [40, 100, 200, 40]
  expect ring.burrows[100] == Shortcuts { half: 300, quarter: 40, eighth: 40 }
}

test "a keeper who comes back takes its arc as it is now, whatever has fallen or been dug there" {
  var ring = ring_of([40, 200, 300], [50, 120, 190, 195, 210])
  expect ring.retire(200) and ring.dig(100) and ring.dig(215)
  ring.plant(2)
  _ = ring.scatter(130)
  expect ring.bring_back()
  expect [0, 1, 3, 4, 5].map(id => ring.nuts[id].keeper) == [100, 200, 200, 215, 200]
}

test "a keeper can't come back within 15 degrees of a newcomer, even one at its own ruin" {
  var ring = ring_of([100, 355], [350])
  site = each(341, 354, 355, 9)
  expect ring.retire(355) and ring.dig(site)
  before = copy ring
  expect not ring.bring_back() and ring == before and ring.burrows[site] == Shortcuts.all_to(100)
}

type Change = dig(Hue) | retire(near: Hue) | bring_back | scatter(Hue) | plant(u8)

test "after any changes, walking clockwise from a nut's color leads to its keeper" (
  changes: List<Change>,
) {
  var ring = Ring(0)
  for change in changes {
    match change {
      :dig(hue) => _ = ring.dig(hue)
      :retire(near) => _ = ring.retire(ring.keeper_of(near))
      :bring_back => _ = ring.bring_back()
      :scatter(hue) => _ = ring.scatter(hue)
      :plant(id) => ring.plant(id % 8)
    }
  }

  for _, nut in ring.nuts {
    var at: Int = nut.hue
    while not ring.burrows.has(at) { at = (at + 1) % 360 }
    expect nut.keeper == at
  }
}
