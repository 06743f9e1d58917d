// An onlooker runs a world for a test, and checks every frame of it against a plain ring. It keeps
// that ring up to date from the deeds, and from what it sees the runners do.
import ./intents { Intent }
import ./layout { door }
import ./lesson { Request, Run, Trip }
import ./nuts { Body }
import ./plain_ring { PlainRing }
import ./ring { NutId }
import ./runner { Errand, Runner }
import ./shortcuts { Reach }
import ./ways { in_words }
import ./wheel { Hue }
import ./world { World }

// What has been seen and checked, so that a test can tell that it has tried each.
pub type Sight =
  | porter_hop
  | searcher_hop
  | scout_hop
  | turning_back
  | asking_an_heir
  | repair
  | handover
  | handover_while_migrating
  | planting
  | coming_back

// `keepers` has the keeper of each hue, which would be slow to walk to for every nut on every
// frame. `trip` is what it has seen of a lesson's run, and `has_ended` whether that's over.
pub type Onlooker {
  pub world: World,
  plain: PlainRing,
  keepers: List<Hue>,
  trip: Trip = Trip { doors: [] },
  has_ended: Bool = false,
  pub readonly sights: Set<Sight> = Set(),
}

pub fn Onlooker.new(burrows: [Hue], stock: [Hue], seed: Int = 1) -> Onlooker {
  plain = PlainRing(burrows)
  Onlooker { world: World(burrows, stock, seed: seed), plain, keepers: plain.keepers() }
}

pub fn Onlooker.act(edit self, intent: Intent) {
  before = copy @world.nuts.bodies
  intent.carry_out(edit @world)
  match intent {
    :dig(hue) => @plain.dig(hue)
    :retire(burrow) => @plain.retire(burrow)
    :bring_back => {
      expect @plain.can_bring_back()
      @plain.bring_back()
      @sights.add(:coming_back)
    }
    :refused(:nobody_retired | :crowded_out(_)) => expect not @plain.can_bring_back()
    else => {}
  }

  @keepers = @plain.keepers()
  @plain.expect_same_as(@world.ring)
  @watch_lesson()

  // No nut jumps at the moment of a deed, and only scattering adds any.
  expect before.all((id, was) => @world.nuts.bodies.get(id) == was)
  expect intent is :scatter(_) or @world.nuts.bodies.size == before.size

  // Each nut that stays put is still beside its keeper's arc.
  for _, body in before {
    keeper = @keepers[body.hue]
    if body.stage is :hoarded and body.berth?.burrow == keeper {
      expect @plain.is_beside_arc(body.at, keeper)
    }
  }
}

pub fn Onlooker.step(edit self) {
  before = copy @world
  @world.step()
  @expect_wrong_shortcuts_marked()
  @watch_runners(before)
  @watch_lesson_runner(before)
  @watch_lesson()
  @watch_nuts(before)
  @plain.expect_same_as(@world.ring)
}

pub fn Onlooker.is_up_to_date(self) -> Bool {
  @world.ring.burrows.all((burrow, _) => Reach.all.all(reach => @plain.is_right(burrow, reach)))
}

// The threads are stepped before the runners, so they show the ring as it was when the frame began.
fn Onlooker.expect_wrong_shortcuts_marked(self) {
  marked = @world.threads.needing_repair()
  wrong = @world.ring.burrows.keys()
    .sum(burrow => Reach.all.count(reach => not @plain.is_right(burrow, reach)))
  expect marked.size == wrong
    and marked.all(thread => not @plain.is_right(thread.burrow, thread.reach))
}

// ## Runners

// Runners take their turns in order, so one may use a shortcut that another has just repaired.
fn Onlooker.watch_runners(edit self, before: World) {
  runners = copy @world.runners
  expect Set.of(runners.map(runner => runner.errand)).size == runners.size
  for was in before.runners {
    expect was.leg is :done or runners.any(now => now.errand == was.errand)
  }

  earlier = runners.map(now => {
    before.runners.first_where(was => was.errand == now.errand) else @as_it_set_out(now)
  })

  var hops = List<(Hue, Hue)>()
  for k, now in runners {
    was = earlier[k]
    expect (now.at - was.at).length() < 1.5
    if now.leg == was.leg { continue }
    if was.leg is :hop(from, to) { hops.push((from, to)) }
    @watch_arrival(was, now, @target_of(now.errand, before))
  }

  expect @world.chords.filter(chord => chord.life == 1).map(chord => (chord.from, chord.to))
    == hops.map(((from, to)) => (door(from), door(to)))
}

// A scout is sent only for a shortcut that's wrong, and asks its own keeper the way at once.
fn Onlooker.as_it_set_out(self, runner: Runner) -> Runner {
  :scout(home, reach) = runner.errand else {
    expect runner.errand is :file(nut) and runner.leg is :fetch(fetched, _) and fetched == nut
    return runner
  }

  expect not @plain.is_right(home, reach)
  Runner { ..runner, leg: :approach(home), at: door(home) }
}

fn Onlooker.target_of(self, errand: Errand, before: World) -> Hue? {
  match errand {
    :file(nut) | :search(nut) => before.nuts.bodies.get(nut)?.hue
    :scout(home, reach) => plain_ring.aim(home, reach)
    :lesson => panic("a lesson's runner is among the world's")
  }
}

// The runner has just finished the leg that it was on, and has chosen the next.
fn Onlooker.watch_arrival(edit self, was: Runner, now: Runner, target: Hue?) {
  match was.leg {
    :hop(from, ruin) if not @plain.is_open(ruin) => {
      expect now.at == door(ruin) and now.leg == :retreat(ruin, from)
      @sights.add(:turning_back)
    }
    :hop(_, burrow) | :approach(burrow) => @watch_door(now, burrow, target)
    :retreat(ruin, burrow) => {
      // If someone has dug there again meanwhile, it's no longer a dead end.
      if not @plain.is_open(ruin) { @plain.forget(burrow, ruin) }
      @watch_door(now, burrow, target)
    }
    :fetch(_, _) if now.leg is :approach(burrow) => @expect_nearest(now, burrow)
    :fetch(nut, _) => expect now.errand == :search(nut) and now.leg is :sow(_, _)
    :sow(_, _) => expect now.leg is :homeward(_)
    :homeward(_) | :done => expect now.leg is :done
    :wait(_) => panic("only a lesson's runner waits")
  }
}

// Doors are compared to the nearest degree, which is a little under two units.
fn Onlooker.expect_nearest(self, runner: Runner, burrow: Hue) {
  distance = (door(burrow) - runner.at).length()
  expect @world.ring.burrows.all((other, _) => (door(other) - runner.at).length() > distance - 2)
}

fn Onlooker.watch_door(edit self, runner: Runner, burrow: Hue, target: Hue?) {
  color = target else panic("a runner is asking after a nut that has gone")
  expect runner.at == door(burrow)
  if not @plain.is_open(burrow) {
    expect runner.leg == :approach(@plain.keeper_of(burrow))
    @sights.add(:asking_an_heir)
  } else if @plain.keeper_of(color) != burrow {
    expect runner.leg == :hop(burrow, @plain.longest_way(burrow, color))
    @sights.add(match runner.errand {
      :file(_) => :porter_hop
      :search(_) => :searcher_hop
      :scout(_, _) => :scout_hop
      :lesson => panic("a lesson's runner hopped by itself")
    })
  } else if runner.errand is :search(nut) {
    expect runner.leg == :approach(burrow) or runner.leg == :fetch(nut, @world.nuts.bodies[nut].at)
  } else {
    expect runner.leg is :done
    if runner.errand is :scout(home, reach) {
      @plain.repair(home, reach)
      @sights.add(:repair)
    }
  }
}

// ## A lesson

pub fn Onlooker.teach(edit self, request: Request) {
  before = copy @world
  is_granted = @world.teach(request)
  expect @world.nuts.bodies == before.nuts.bodies and @world.ring == before.ring
  if not is_granted { expect @world.lesson == before.lesson }
  run = copy @world.lesson?.run else return
  if request == :hop {
    (door, color) = (@trip.doors[@trip.doors.size - 1], run.color)
    is_waiting = before.lesson?.run?.runner.leg == :wait(door) and not @has_ended
    expect is_granted == (is_waiting and color is not none)
    if is_granted {
      expect run.runner.leg == :hop(door, @plain.longest_way(door, run.runner.target))
    }
  } else if is_granted and request is :door(_) | :color(_) | :again {
    (@trip, @has_ended) = (Trip { doors: [@plain.keeper_of(run.start)] }, false)
  }

  @watch_lesson()
}

// The lesson's runner takes its turn after all the others.
fn Onlooker.watch_lesson_runner(edit self, before: World) {
  was = before.lesson?.run?.runner else return
  now = copy @world.lesson?.run?.runner else panic("a lesson's runner has gone")
  expect (now.at - was.at).length() < 1.5 and now.load is none
  if now.leg == was.leg { return }
  if was.leg is :retreat(ruin, burrow) and not @plain.is_open(ruin) { @plain.forget(burrow, ruin) }
  match was.leg {
    :hop(from, ruin) if not @plain.is_open(ruin) => {
      expect now.at == door(ruin) and now.leg == :retreat(ruin, from)
      @trip.dead_ends += 1
    }
    :hop(_, burrow) | :retreat(_, burrow) | :approach(burrow) => {
      is_open = @plain.is_open(burrow)
      expect now.at == door(burrow)
      expect now.leg == if is_open { :wait(burrow) } else { :approach(@plain.keeper_of(burrow)) }
      if is_open and @trip.doors.last() != burrow { @trip.doors.push(burrow) }
    }
    else => panic("a lesson's runner set out by itself")
  }
}

// The card is right whenever anyone could read it.
fn Onlooker.watch_lesson(edit self) {
  open = copy @world.lesson else return
  run = open.run else return
  if run.color is none { @trip.doors = [@plain.keeper_of(@trip.doors[0])] }
  here = @trip.doors[@trip.doors.size - 1]
  is_at_door = run.runner.leg == :wait(here) and run.runner.at == door(here)
  if is_at_door and run.color is some(color) and @keepers[color] == here { @has_ended = true }
  expect run.trip == @trip and run.is_over == @has_ended
  card = in_words(open.offers(@world.ring))
  if is_at_door and not @has_ended {
    expect @plain.is_open(here) and card == @plain.card(here, run.color)
  } else {
    expect card.is_empty()
  }
}

// ## Nuts

// Every nut in the ledger is on the screen in its own color, until its searcher plants it.
fn Onlooker.watch_nuts(edit self, before: World) {
  expect @world.nuts.bodies.size == @world.ring.nuts.size
  for id, was in before.nuts.bodies {
    now = @world.nuts.bodies.get(id) else {
      @watch_planting(id, was, before)
      continue
    }

    keeper = @keepers[was.hue]
    expect now.hue == was.hue and @world.ring.nuts.get(id) == ring.Nut { hue: was.hue, keeper }
    if now.stage is :carried {
      @expect_carried(id, was, now)
    } else {
      @watch_nut(was, copy now, keeper)
    }
  }
}

fn Onlooker.watch_planting(edit self, id: NutId, nut: Body, before: World) {
  sower = before.runners.first_where(runner => runner.load == id) else panic("nut {id} is lost")
  expect sower.errand == :search(id) and sower.leg is :sow(_, _)
  expect @world.garden.flowers.any(flower => flower.hue == nut.hue and flower.at == sower.goal)
  @sights.add(:planting)
}

fn Onlooker.expect_carried(self, id: NutId, was: Body, now: Body) {
  carriers = @world.runners.filter(runner => runner.load == id)
  expect carriers.size == 1 and (carriers[0].at - now.at).length() < 20
  expect carriers[0].errand == :search(id)
    or (carriers[0].errand == :file(id) and was.berth is none)
}

// A nut that no runner holds.
fn Onlooker.watch_nut(edit self, was: Body, now: Body, keeper: Hue) {
  if was.stage is :lying { expect now.stage is :lying and now.at == was.at }
  if now.berth is some(berth) { expect berth.burrow == keeper }
  berth = was.berth else return
  expect (now.at - was.at).length() < 1.5
  if berth.burrow != keeper {
    expect now.stage is :migrating(_)
    @sights.add(if was.stage is :hoarded { :handover } else { :handover_while_migrating })
    return
  }

  // It hasn't changed hands, so it keeps its hollow, and if it's there already, it doesn't stir.
  expect now.berth == berth
  if was.stage is :hoarded {
    expect now.stage is :hoarded and now.at == was.at
    expect now.height <= was.height and now.shine <= was.shine
  } else if now.stage is :hoarded {
    expect @plain.is_beside_arc(now.at, keeper)
  }
}
