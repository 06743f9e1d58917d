import ./runner { Runner }

test "a search sounds each door that it reaches once, and then its flower" {
  var world = World([0, 50, 100, 190, 250], [240]), tune = List<F64>()
  world.runners.push(Runner(:search(0), 240, 0))
  for _ in 0..15 * 60 {
    tune.extend(new_notes(world))
    world.step()
  }

  // These are the notes D5, E5 and E6.
  expect tune.map(pitch => pitch.round()) == [587.0, 659.0, 1318.0]
}
