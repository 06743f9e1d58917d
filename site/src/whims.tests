import ./world { step_seconds }

test "left alone for ten minutes, even a bare ring fills up and stays busy" {
  set_time_limit(3m)
  var world = World([0], []), whims = Whims()
  for _ in 0..10 * 60 * 60 {
    whims.step(edit world, step_seconds)
    world.step()
    expect world.runners.size < 20 and world.ring.burrows.size <= 16
  }

  expect world.ring.burrows.size >= 8 and world.ring.nuts.size >= 20 and world.ring.planted >= 100
}

test "the ring keeps its shape for half a minute after the viewer acts" {
  var world = World([0], []), whims = Whims()
  whims.stand_back()
  for _ in 0..29 { whims.step(edit world, 1) }
  expect world.ring.burrows.size == 1
  whims.step(edit world, 1)
  expect world.ring.burrows.size == 2
}
