import ./wheel { Hue }
import ./world { step_seconds }

test "left alone for ten minutes, even a bare ring fills up and stays busy" {
  set_time_limit(3m)
  var world = World([0], []), whims = Whims()
  for _ in 0..10 * 60 * 60 {
    whims.step(edit world, step_seconds)
    world.step()
    expect world.runners.size < 20 and world.ring.burrows.size <= 16
  }

  expect world.ring.burrows.size >= 8 and world.ring.nuts.size >= 20 and world.ring.planted >= 100
}

test "the ring keeps its shape for half a minute after the viewer acts" {
  var world = World([0], []), whims = Whims()
  whims.stand_back()
  for _ in 0..29 { whims.step(edit world, 1) }
  expect world.ring.burrows.size == 1
  whims.step(edit world, 1)
  expect world.ring.burrows.size == 2
}

test "nothing happens by itself while a lesson is open" {
  var world = World([0], [5]), whims = Whims()
  world.toggle_lesson()
  for _ in 0..300 { whims.step(edit world, 1) }
  expect world.ring == World([0], [5]).ring and world.runners.is_empty()
  world.toggle_lesson()
  whims.step(edit world, 1)
  expect world.runners.size == 1
}

test "a keeper who retired by itself can be brought back, however long ago that was" {
  burrows: List<Hue> = List.filled_by(20, k => k * 18)
  var world = World(burrows, [5]), whims = Whims()
  before = copy world.ring.burrows
  whims.step(edit world, 11)
  gone =
    burrows.first_where(burrow => not world.ring.burrows.has(burrow)) else panic("nobody retired")
  for _ in 0..5 * 60 * 60 { world.step() }
  expect Deed.bring_back.somewhere(edit world) == :bring_back
  world.bring_back()
  expect world.ring.burrows.size == 20 and world.ring.burrows[gone] == before[gone]
}
