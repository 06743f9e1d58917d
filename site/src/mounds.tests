fn run_for(edit mounds: Mounds, ring: Ring, seconds: Int) {
  for _ in 0..seconds * 10 { mounds.step(ring, 0.1) }
}

test "a ruin stays until the last shortcut to it is forgotten" {
  var ring = Ring(0), mounds = Mounds()
  expect ring.dig(200)
  ring.repair(0, :half)
  run_for(edit mounds, ring, 3)
  expect mounds.all.map(mound => (mound.height, mound.arc.round())) == [(1, 160), (1, 200)]

  expect ring.retire(200)
  run_for(edit mounds, ring, 30)
  expect mounds.all.map(mound => (mound.height, mound.arc.round())) == [(1, 360), (0, 0)]

  ring.forget(0, 200)
  run_for(edit mounds, ring, 5)
  expect mounds.all.map(mound => mound.hue) == [0]
}

test "a ruin that has faded is seen again if a keeper comes back with a shortcut to it" {
  var ring = Ring(0), mounds = Mounds()
  expect ring.dig(100) and ring.dig(200)
  ring.repair(100, :quarter)
  run_for(edit mounds, ring, 3)
  expect ring.retire(200) and ring.retire(100)
  run_for(edit mounds, ring, 30)
  expect mounds.all.map(mound => mound.hue) == [0]

  // Its own keeper left long ago, and isn't seen trotting off a second time.
  expect ring.bring_back()
  run_for(edit mounds, ring, 1)
  expect mounds.all.map(mound => (mound.hue, mound.height, mound.presence))
    == [(0, 1, 1), (100, 1, 1), (200, 0, 1)]
  expect mounds.all[2].seconds_retired > 10
}
