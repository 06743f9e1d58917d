// What runners do: when they're sent out, and what happens at the end of each leg.
import ./chords
import ./ring { NutId }
import ./route
import ./runner { Runner }
import ./wheel { Hue }
import ./world { World }

// When this many runners are carrying nuts to their keepers, other fallen nuts wait their turn.
const most_porters = 14

pub fn step(edit world: World, seconds: F32) {
  send_porter(edit world)
  send_scout(edit world, seconds)
  var runners = replace(edit world.runners, [])
  for edit runner in runners {
    if runner.step(seconds) { arrive(edit world, edit runner) }
    if runner.load is some(nut) { world.nuts.carry(nut, runner.mouth()) }
  }

  runners.retain(runner => not runner.is_gone())
  world.runners = runners
}

// The nearest burrow sends someone to pick up a fallen nut, and take it to its keeper.
fn send_porter(edit world: World) {
  if world.runners.count(runner => runner.errand is :file(_)) >= most_porters { return }
  for id, body in world.nuts.bodies {
    if body.stage is not :lying or world.is_spoken_for(id) { continue }
    var porter = Runner(:file(id), body.hue, world.burrow_near(body.at))
    porter.head_for(:fetch(id, body.at), pause: world.chance())
    world.runners.push(porter)
    return
  }
}

// A scout looks for the keeper that a shortcut ought to lead to. Scouts set out one at a time, and
// more often when there's more to repair. A lesson keeps them at home until it asks for repairs.
fn send_scout(edit world: World, seconds: F32) {
  claim if (old world.lesson)?.is_repairing == false { identical(world, old world) }

  if world.lesson is some(open) and not open.is_repairing { return }
  unchecked = world.threads.needing_repair().filter(thread => {
    not world.runners.any(runner => runner.errand == :scout(thread.burrow, thread.reach))
  })

  if unchecked.is_empty() { return }
  world.scout_readiness += seconds * (0.2 + F32(unchecked.size) * 0.1)
  if world.scout_readiness < 1 { return }

  world.scout_readiness = 0
  thread = unchecked[world.luck.below(unchecked.size)]
  aim = thread.reach.aim_from(thread.burrow)
  world.runners.push(Runner(:scout(thread.burrow, thread.reach), aim, thread.burrow))
}

// Each of a runner's legs after the first is chosen here.
fn arrive(edit world: World, edit runner: Runner) {
  // Whatever its errand, it hops only by the way that route.stet chooses.
  claim if runner.leg is :hop(from, to) {
    world.ring.burrows.has(from) and route.next_stop(world.ring, from, runner.target) == to
  }

  // At an open door that isn't the keeper's, it does hop on from there, and at a ruin it turns
  // back.
  claim if (old runner.leg) is :approach(door) | :hop(_, door) | :retreat(_, door) {
    if world.ring.burrows.has(door) and world.ring.keeper_of(runner.target) != door {
      runner.leg is :hop(from, _) and from == door
    }
  }

  claim if (old runner.leg) is :hop(from, to) and not world.ring.burrows.has(to) {
    runner.leg == :retreat(to, from)
  }

  claim runner.target == old runner.target and runner.errand == old runner.errand

  match runner.leg {
    :approach(burrow) => ask_the_way(edit world, edit runner, burrow)
    :hop(from, to) => end_hop(edit world, edit runner, from, to)
    :retreat(dead_end, burrow) => {
      world.forget(burrow, dead_end)
      ask_the_way(edit world, edit runner, burrow)
    }
    :fetch(nut, _) => pick_up(edit world, edit runner, nut)
    :sow(nut, at) => {
      world.plant(nut, at)
      runner.load = none
      runner.head_for(:homeward(world.burrow_near(at)), pause: 0.9)
    }
    :homeward(_) => runner.head_for(:done)
    :wait(_) | :done => {}
  }
}

fn pick_up(edit world: World, edit runner: Runner, nut: NutId) {
  if runner.errand is :file(_) {
    runner.load = nut
    runner.head_for(:approach(world.burrow_near(runner.at)))
  } else if (world.nuts.bodies[nut].at - runner.at).length() < 1 {
    runner.load = nut
    world.journal.add(:found(runner.target, runner.asked))
    runner.head_for(:sow(nut, world.garden.plot_for(runner.target, edit world.luck)), pause: 0.6)
  } else {
    // It has just been handed over, so the runner goes back to ask again.
    runner.head_for(:approach(world.burrow_near(runner.at)))
  }
}

fn end_hop(edit world: World, edit runner: Runner, from: Hue, to: Hue) {
  if chords.behind(runner) is some(chord) { world.chords.push(chord) }
  if world.ring.burrows.has(to) {
    ask_the_way(edit world, edit runner, to)
  } else {
    runner.head_for(:retreat(to, from), pause: 1)
  }
}

fn ask_the_way(edit world: World, edit runner: Runner, burrow: Hue) {
  // A burrow may retire while a runner is on its way, and then its heir is the one to ask.
  if not world.ring.burrows.has(burrow) {
    runner.head_for(:approach(world.ring.keeper_of(burrow)))
    return
  }

  if runner.asked.last() != burrow {
    runner.asked.push(burrow)
    world.mounds.stir(burrow)
  }

  match route.next_stop(world.ring, burrow, runner.target) {
    some(stop) => runner.head_for(:hop(burrow, stop))
    none => meet_keeper(edit world, edit runner, burrow)
  }
}

fn meet_keeper(edit world: World, edit runner: Runner, keeper: Hue) {
  match runner.errand {
    :file(nut) => {
      runner.load = none
      world.nuts.file(nut, world.ring)
      runner.head_for(:done)
    }
    :search(nut) => {
      // If the nut is still migrating here, the runner waits at the door.
      body = world.nuts.bodies[nut]
      runner.head_for(if body.stage is :hoarded { :fetch(nut, body.at) } else { :approach(keeper) })
    }
    :scout(home, reach) => {
      world.repair(home, reach)
      runner.head_for(:done)
    }
    :lesson => panic("a lesson directs its own runner")
  }
}
