fn seen(threads: Threads, burrow: Hue) -> List<(F32, Condition)> {
  threads.all
    .filter(thread => thread.burrow == burrow)
    .map(thread => (thread.end.round(), thread.condition))
}

fn settle(edit threads: Threads, ring: Ring) {
  for _ in 0..50 { threads.step(ring, 0.1) }
}

test "a thread shows where the keeper thinks its shortcut leads, and whether that's right" {
  var ring = Ring(0), threads = Threads()
  for hue in [60, 120, 240] { expect ring.dig(hue) }
  for reach in Reach.all { ring.repair(0, reach) }
  settle(edit threads, ring)
  expect seen(threads, 0) == [(240, :sound), (120, :sound), (60, :sound)]

  expect ring.dig(200) and ring.retire(120)
  settle(edit threads, ring)
  expect seen(threads, 0) == [(240, :outdated), (120, :broken), (60, :sound)]
  expect seen(threads, 120).is_empty()

  for reach in Reach.all { ring.repair(0, reach) }
  settle(edit threads, ring)
  expect seen(threads, 0) == [(200, :sound), (200, :sound), (60, :sound)]
}
