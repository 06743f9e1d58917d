import ./helpers/worlds { run_for }
import ./layout { door }
import ./session
import ./ways { in_words }
import ./world { World }

fn pick(edit world: World, start: Hue, color: Hue) {
  expect world.teach(:choose) and world.teach(:door(start)) and world.teach(:color(color))
}

fn opening_lesson(start: Hue, color: Hue) -> World {
  var world = session.first_world()
  world.toggle_lesson()
  pick(edit world, start, color)
  world
}

fn lesson_of(world: World) -> Lesson { world.lesson else panic("no lesson is open") }

fn run_of(world: World) -> Run { lesson_of(world).run else panic("no door has been picked") }

fn card(world: World) -> List<Text> { in_words(lesson_of(world).offers(world.ring)) }

fn hop(edit world: World) {
  expect world.teach(:hop)
  for _ in 0..10 * 60 {
    if run_of(world).runner.leg is not :wait(_) { world.step() }
  }
}

// Hops until the run is over, and returns its result.
fn finish(edit world: World) -> Text {
  while not run_of(world).is_over { hop(edit world) }
  "{run_of(world).trip.score()}, {run_of(world).trip.path()}"
}

test "a run waits at each door, keeps its chords, and leaves every nut alone" {
  var world = opening_lesson(12, 250)
  hop(edit world)
  run_for(edit world, 30s)
  expect card(world) == [
    "next door Azure 26° taken",
    "eighth Indigo 66° overshoots",
    "quarter Orchid 109° overshoots",
    "half Amber 212° overshoots",
  ]

  expect finish(edit world) == "3 hops and no dead ends, Poppy → Sky → Azure → Indigo"
  run_for(edit world, 30s)
  expect run_of(world).chords.map(chord => (chord.from, chord.to, chord.life))
    == [(door(12), door(196), 1), (door(196), door(222), 1), (door(222), door(262), 1)]
  expect world.nuts.bodies == session.first_world().nuts.bodies and world.ring.planted == 0
}

test "Hop does nothing unless the runner is waiting with a color, and picks only count in turn" {
  var world = session.first_world()
  expect not world.teach(:door(12))
  world.toggle_lesson()
  expect [Request.hop, :again, :color(250)].all(request => not world.teach(request))
  expect world.teach(:door(150)) and world.teach(:door(12))
  expect not world.teach(:hop) and not world.teach(:again)
  expect world.teach(:color(150)) and not world.teach(:door(48)) and not world.teach(:color(9))
  expect world.teach(:hop) and not world.teach(:hop)
  run_for(edit world, 5s)
  expect finish(edit world) == "2 hops and no dead ends, Poppy → Fern → Mint"
  expect not world.teach(:hop)
}

test "a color that's at a door, just before it and just after it each go their own way" {
  var world = opening_lesson(12, 118)
  expect card(world)[2] == "quarter Fern 106° taken"
  expect finish(edit world) == "1 hop and no dead ends, Poppy → Fern"

  pick(edit world, 12, 116)
  expect card(world)[1..3] == ["eighth Saffron 58° taken", "quarter Fern 106° overshoots"]
  hop(edit world)
  expect card(world)[..2] == ["next door Fern 48° taken", "eighth Fern 48° taken"]
  expect finish(edit world) == "2 hops and no dead ends, Poppy → Saffron → Fern"

  pick(edit world, 12, 119)
  expect finish(edit world) == "2 hops and no dead ends, Poppy → Fern → Mint"
  pick(edit world, 118, 118)
  expect run_of(world).is_over and finish(edit world) == "0 hops and no dead ends, Fern"
  expect world.nuts.bodies == session.first_world().nuts.bodies
}

test "a runner whose door retires goes to the heir, and the card follows a new burrow" {
  var world = opening_lesson(12, 250)
  hop(edit world)
  world.retire(196)
  expect card(world).is_empty() and not world.teach(:hop)
  run_for(edit world, 2s)
  expect card(world)[0] == "next door Indigo 40° taken" and run_of(world).runner.at == door(222)

  world.dig(240)
  expect card(world)[0] == "next door Iris 18° taken"
  hop(edit world)
  expect card(world) == [
    "next door Indigo 22° taken",
    "eighth Indigo 22° outdated taken",
    "quarter Indigo 22° outdated taken",
    "half Indigo 22° outdated taken",
  ]

  expect finish(edit world) == "4 hops and no dead ends, Poppy → Sky → Azure → Iris → Indigo"
}

test "a run ends when its door comes to keep the color, and Again starts from the heir" {
  var world = opening_lesson(48, 355)
  expect card(world)[3] == "half Indigo 214° taken"
  world.retire(12)
  expect run_of(world).is_over
  world.retire(48)
  run_for(edit world, 2s)
  expect finish(edit world) == "0 hops and no dead ends, Amber"
  expect world.teach(:again) and run_of(world).is_over
  expect finish(edit world) == "0 hops and no dead ends, Saffron"

  // It goes by the color of the door that was picked, and not by the last run's start.
  world.dig(50)
  expect world.teach(:again) and run_of(world).trip.doors == [50]
}

test "a ruin short of next door is passed over, and a way back to its own door is 360 degrees" {
  var world = World([100, 190, 250], [])
  world.toggle_lesson()
  pick(edit world, 100, 230)
  world.retire(190)
  expect card(world) == [
    "next door Iris 150° taken",
    "eighth Lagoon 90° ruin shorter",
    "quarter Lagoon 90° ruin shorter",
    "half Lime 360° overshoots",
  ]

  expect finish(edit world) == "1 hop and no dead ends, Lime → Iris"
}

test "a runner who turns back to a door that has retired too goes on to its heir" {
  var world = opening_lesson(12, 250)
  expect world.teach(:hop)
  world.retire(196)
  world.retire(12)
  run_for(edit world, 8s)
  expect run_of(world).trip == Trip { doors: [12, 48], dead_ends: 1 }
  expect lesson_of(world).door() == 48
}

test "a door that retires before there's a color hands the start to its heir, which is no hop" {
  var world = session.first_world()
  world.toggle_lesson()
  expect world.teach(:door(12))
  world.retire(12)
  expect card(world)[0] == "next door Saffron 22°" and world.teach(:color(60))
  expect finish(edit world) == "1 hop and no dead ends, Amber → Saffron"
}

test "Again in the middle of a run keeps the last finished result, and Choose forgets it" {
  var world = opening_lesson(12, 250)
  expect world.teach(:again) and lesson_of(world).last_trip is none
  _ = finish(edit world)
  expect world.teach(:again) and world.teach(:hop)
  run_for(edit world, 1s)
  expect world.teach(:again) and run_of(world).chords.is_empty()
  expect run_of(world).runner.at == door(12)
  expect lesson_of(world).last_trip == Trip { doors: [12, 196, 222, 262] }
  expect world.teach(:hop) and world.teach(:choose) and lesson_of(world) == Lesson()
}

fn to_repair(world: World) -> Int { world.threads.needing_repair().size }

test "a shortcut to a ruin waits to be tried, and Repair then shortens the run" {
  var world = opening_lesson(12, 250)
  _ = finish(edit world)
  world.retire(196)
  run_for(edit world, 60s)
  expect to_repair(world) == 5 and world.runners.is_empty()

  expect world.teach(:again) and card(world)[3] == "half Sky 184° ruin taken"
  hop(edit world)
  expect run_of(world).runner.at == door(12) and world.journal.entries[0].news == :dead_end(12, 196)
  expect card(world)[2..] == ["quarter Fern 106° taken", "half Amber 36° outdated shorter"]
  expect finish(edit world) == "3 hops and 1 dead end, Poppy → Fern → Azure → Indigo"
  expect lesson_of(world).last_trip == Trip { doors: [12, 196, 222, 262] }

  expect world.teach(:repair)
  run_for(edit world, 60s)
  expect to_repair(world) == 0 and world.teach(:again)
  expect finish(edit world) == "2 hops and no dead ends, Poppy → Azure → Indigo"
}

test "scouts wait again once all is repaired, or if it already was, until the lesson closes" {
  var world = opening_lesson(12, 250)
  expect world.teach(:repair)
  world.retire(196)
  run_for(edit world, 30s)
  expect to_repair(world) == 5

  // This asks before the threads have caught up with the ledger.
  world.dig(196)
  run_for(edit world, 1s)
  world.retire(70)
  expect world.teach(:repair)
  run_for(edit world, 60s)
  expect to_repair(world) == 0

  world.retire(196)
  run_for(edit world, 30s)
  expect to_repair(world) > 0 and world.runners.is_empty()
  world.toggle_lesson()
  run_for(edit world, 60s)
  expect to_repair(world) == 0
}

test "runners that are out finish during a lesson, and the viewer's deeds play out" {
  var world = session.first_world()
  world.retire(196)
  while world.runners.is_empty() { world.step() }
  world.toggle_lesson()
  world.search(0)
  world.scatter(door(0) / 2, 6)
  run_for(edit world, 60s)
  expect to_repair(world) == 4 and world.ring.planted == 1 and world.runners.is_empty()
  expect world.nuts.bodies.count((_, body) => body.stage is :hoarded) == 155
}

test "a keeper comes back with a shortcut to someone who had retired before it" {
  var world = session.first_world()
  world.toggle_lesson()
  world.retire(196)
  world.retire(12)
  run_for(edit world, 60s)
  world.bring_back()
  expect world.teach(:door(12))
  expect card(world)
    == ["next door Amber 36°", "eighth Saffron 58°", "quarter Fern 106°", "half Sky 184° ruin"]
  world.step()
  expect to_repair(world) == 5
}

test "a runner who's hopping to a ruin finds the keeper who came back, and meets no dead end" {
  var world = opening_lesson(12, 250)
  world.retire(196)
  expect world.teach(:hop)
  run_for(edit world, 1s)
  world.bring_back()
  run_for(edit world, 5s)
  expect finish(edit world) == "3 hops and no dead ends, Poppy → Sky → Azure → Indigo"
}
