import ./layout

fn run_for(edit world: World, seconds: Int) {
  for _ in 0..seconds * 60 { world.step() }
}

// The burrow that each nut is lying nearest to, which is whose it looks to be.
fn seen_keepers(world: World) -> List<Hue?> {
  world.nuts.bodies.map((_, body) => {
    world.ring.burrows.keys().min_by(burrow => (layout.door(burrow) - body.at).length())
  })
}

test "digging sends the nuts in the new arc to the new hoard, and the rest don't stir" {
  var world = World([40, 200], [40, 41, 100, 101, 200, 201])
  before = world.nuts.bodies
  world.dig(100)
  for _ in 0..10 * 60 {
    world.step()
    for id in [0, 3, 4, 5] { expect world.nuts.bodies[id] == before[id] }
  }

  expect seen_keepers(world) == [40, 100, 100, 200, 200, 40]
}

test "retiring sends a hoard next door, a hop at a time" {
  var world = World([40, 200, 300], [10, 100, 250, 299])
  world.retire(300)
  for _ in 0..10 * 60 {
    from = world.nuts.bodies[2].at
    world.step()
    expect (world.nuts.bodies[2].at - from).length() < 1.5
  }

  expect seen_keepers(world) == [40, 200, 40, 40]
}

test "nuts that are already migrating follow a second handover" {
  var world = World([40, 200, 300], [100, 150])
  world.retire(200)
  run_for(edit world, 2)
  world.dig(120)
  run_for(edit world, 10)
  expect seen_keepers(world) == [120, 300]
}

test "nuts land inside the ring, even when they're thrown from the forest, until it's full" {
  var world = World([0], [])
  world.scatter(layout.place(80, 300), most_nuts + 1)
  expect world.ring.nuts.size == most_nuts and world.nuts.bodies.size == most_nuts
  expect world.nuts.bodies.all((_, body) => body.stage is :falling(_, to, _) and to.length() < 85)
}
