import shading { vec2 }
import ./helpers/worlds { run_for }
import ./layout { door }
import ./runner { Leg }
import ./shortcuts { Reach }

fn is_up_to_date(world: World) -> Bool {
  world.ring.burrows.all((burrow, _) => {
    Reach.all.all(reach => world.ring.condition_of(burrow, reach) == :sound)
  })
}

// Runs until a runner has finished, with no others sent out, and returns its legs.
fn follow(edit world: World, take runner: Runner) -> List<Leg> {
  var legs = List<Leg>()
  while runner.leg is not :done {
    if runner.step(1.0 / 60.0) {
      arrive(edit world, edit runner)
      legs.push(runner.leg)
    }
  }

  legs
}

test "a runner who finds a ruin goes back, and the keeper stops using that shortcut" {
  var world = World([0, 50, 100, 190, 250], [])
  world.retire(190)
  legs = follow(edit world, Runner(:scout(50, :half), 230, 0))
  expect legs == [:hop(0, 190), :retreat(190, 0), :hop(0, 100), :hop(100, 250), :done]
  expect world.ring.burrows[0].half == 50
}

test "a runner whose burrow retires carries on from its heir" {
  var world = World([0, 50, 100], [])
  world.retire(0)
  expect follow(edit world, Runner(:scout(50, :eighth), 95, 0))
    == [:approach(50), :hop(50, 100), :done]
}

test "scouts teach a newcomer its shortcuts, and the others theirs to it" {
  var world = World([0, 50, 100, 250], [])
  world.dig(190)
  run_for(edit world, 1s)
  expect not is_up_to_date(world)

  run_for(edit world, 30s)
  expect is_up_to_date(world) and world.runners.is_empty() and world.chords.is_empty()
  expect world.ring.burrows[0].half == 190 and world.ring.burrows[190].half == 50
}

test "a fallen nut is carried to the nearest burrow, and then by shortcuts to its keeper" {
  var world = World([0, 50, 100, 190, 250], [])
  nut = world.ring.scatter(240)
  world.nuts.toss(nut, 240, vec2(0, 0), vec2(5, -60))
  var asked = List<Hue>()
  for _ in 0..12 * 60 {
    world.step()
    porter = world.runners.first() else continue
    asked = porter.asked
    if porter.load == nut { expect (world.nuts.bodies[nut].at - porter.at).length() < 15 }
  }

  expect asked == [0, 190, 250] and world.runners.is_empty()
  expect world.nuts.bodies[nut].stage == :hoarded and world.nuts.bodies[nut].berth?.burrow == 250
}

test "a search leaves a chord for each hop, and the nut that it finds comes up as a flower" {
  var world = World([0, 50, 100, 190, 250], [240, 241])
  world.runners.push(Runner(:search(1), 241, 0))
  run_for(edit world, 6s)
  expect world.chords.map(chord => (chord.from, chord.to))
    == [(door(0), door(190)), (door(190), door(250))]

  run_for(edit world, 10s)
  expect world.garden.flowers.map(flower => flower.hue) == [241] and world.runners.is_empty()
  expect world.journal.entries[0].news == :found(241, [0, 190, 250])
  expect world.ring.nuts.keys() == [0] and world.nuts.bodies.keys() == [0]
}

test "a search finds its nut, whenever the keeper retires" {
  var world = World([0, 50, 100, 190, 250], [240])
  world.runners.push(Runner(:search(0), 240, 0))
  run_for(edit world, 100ms * each(0..60))
  world.retire(250)
  run_for(edit world, 25s)
  expect world.ring.planted == 1
}

test "only one runner is sent for a nut" {
  var world = World([0, 100], [240])
  world.search(0)
  world.search(0)
  expect world.runners.size == 1
}

test "a crowd of searches doesn't keep a fallen nut waiting" {
  var world = World([0, 100, 200], List.filled(30, 50))
  for nut in 0..30 { world.search(nut) }
  world.scatter(vec2(0, 0), 1)
  run_for(edit world, 2s)
  expect world.runners.any(runner => runner.errand == :file(30))
}

test "a search draws a chord even when there are only two burrows" {
  var world = World([0, 180], [0])
  world.search(0)
  run_for(edit world, 6s)
  expect world.chords.map(chord => (chord.from, chord.to)) == [(door(180), door(0))]
}
