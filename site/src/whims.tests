import ./helpers/worlds { run_for }
import ./wheel { Hue }
import ./world { step_seconds }

test "left alone for ten minutes, even a bare ring fills up and stays busy" {
  set_time_limit(3m)
  var world = World([0], []), whims = Whims()
  for _ in 0..10 * 60 * 60 {
    whims.step(edit world, step_seconds)
    world.step()
    expect world.runners.size < 20 and world.ring.burrows.size <= 16
  }

  expect world.ring.burrows.size >= 8 and world.ring.nuts.size >= 20 and world.ring.planted >= 100
}

test "the ring keeps its shape for half a minute after the viewer acts" {
  var world = World([0], []), whims = Whims()
  whims.stand_back()
  for _ in 0..29 { whims.step(edit world, 1) }
  expect world.ring.burrows.size == 1
  whims.step(edit world, 1)
  expect world.ring.burrows.size == 2
}

test "nothing happens by itself while a lesson is open" {
  var world = World([0], [5]), whims = Whims()
  world.toggle_lesson()
  for _ in 0..300 { whims.step(edit world, 1) }
  expect world.ring == World([0], [5]).ring and world.runners.is_empty()
  world.toggle_lesson()
  whims.step(edit world, 1)
  expect world.runners.size == 1
}

test "a keeper who retired by itself can be brought back, however long ago that was" {
  burrows: List<Hue> = List.filled_by(20, k => k * 18)
  var world = World(burrows, [5]), whims = Whims()
  before = copy world.ring.burrows
  whims.step(edit world, 11)
  gone =
    burrows.first_where(burrow => not world.ring.burrows.has(burrow)) else panic("nobody retired")
  run_for(edit world, 5m)
  expect Deed.bring_back.somewhere(edit world) == :bring_back
  world.bring_back()
  expect world.ring.burrows.size == 20 and world.ring.burrows[gone] == before[gone]
}

test "life digs all around the keeper who's remembered, but leaves it room to come back" (
  gone: Hue,
  seed: u16,
) {
  var world = World([gone, wheel.turned(gone, 180)], [], seed: seed), whims = Whims()
  world.retire(gone)
  var digs = 0
  for _ in 0..30 {
    before = copy world.ring
    whims.step(edit world, 30)
    if world.ring.burrows.size > before.burrows.size { digs += 1 }
    expect Deed.bring_back.somewhere(edit world) == :bring_back
  }

  expect digs >= 8
}

test "if the only room is the remembered keeper's, life doesn't dig, though the viewer may" (
  seed: u16,
) {
  // Thirteen burrows leave no room, and few enough for life to want more.
  burrows: List<Hue> = List.filled_by(13, k => k * 28)
  var world = World(burrows, [], seed: seed), whims = Whims()
  world.retire(196)
  whims.step(edit world, 11)
  expect world.ring.burrows.size == if world.ring.retiree?.burrow == 196 { 12 } else { 11 }

  world = World(burrows, [], seed: seed)
  world.retire(196)
  expect Deed.dig.somewhere(edit world) is :dig(183..=209)
}
