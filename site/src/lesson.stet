// A search that the viewer follows door by door. Its runner isn't one of the world's, and it can
// only read the ring.
import ./chords { Chord }
import ./names { name_of }
import ./ring { Ring, is_first_from }
import ./route
import ./runner { Leg, Runner }
import ./shortcuts { Reach }
import ./ways { Offer }
import ./wheel { Hue }

// What the viewer can ask of an open lesson.
pub type Request = door(Hue) | color(Hue) | hop | again | choose | repair

// `doors` has those that the runner has waited at, in order.
pub data Trip { doors: List<Hue>, dead_ends: Size = 0 }

// `start` is the door that was picked, which may have retired since. The chords never fade.
pub data Run {
  start: Hue,
  color: Hue?,
  runner: Runner,
  trip: Trip,
  chords: List<Chord> = [],
  is_over: Bool = false,
}

// There's a run as soon as there's a door. `last_trip` is the latest that was finished before it.
// Scouts only set out while it `is_repairing`.
pub type Lesson {
  pub readonly run: Run? = none,
  pub readonly last_trip: Trip? = none,
  pub readonly is_repairing: Bool = false,
}

pub fn Lesson.new() -> Lesson { Lesson {} }

pub fn Lesson.color(self) -> Hue? { @run?.color }

pub fn Lesson.is_choosing(self) -> Bool { @color() is none }

// The door where the runner is waiting to go on.
pub fn Lesson.door(self) -> Hue? {
  run = try @run
  if run.runner.leg is :wait(door) and not run.is_over { door } else { none }
}

pub fn Lesson.can_hop(self) -> Bool { @door() is not none and not @is_choosing() }

pub fn Lesson.offers(self, ring: Ring) -> List<Offer> {
  ways.offers_at(ring, @door() else return [], @color())
}

// Returns false, and does nothing, if it isn't the time for that.
pub fn Lesson.grant(edit self, request: Request, ring: Ring) -> Bool {
  claim if not result { identical(self, old self) }

  // Hop takes each way that the card calls taken, and goes only where any runner would.
  claim if request == :hop and (old self).door() is some(door) and ring.burrows.has(door) {
    every offer in (old self).offers(ring) {
      offer.verdict != :taken or (result and @run?.runner.leg == :hop(door, offer.end))
    }
  }

  claim if request == :hop and result {
    (old self).door() is some(door)
      and (old self).color() is some(color)
      and @run?.runner.leg is :hop(from, to)
      and from == door
      and route.next_stop(ring, door, color) == to
  }

  match (request, @run?.start, @color()) {
    (:door(door), _, none) => @run = Run(door, none, ring)
    (:color(color), some(start), none) => @run = Run(start, color, ring)
    (:again, some(start), some(color)) => {
      if @run is some(run) and run.is_over { @last_trip = run.trip }
      @run = Run(start, color, ring)
    }
    (:hop, _, _) => return @hop(ring)
    (:choose, _, _) => (@run, @last_trip) = (none, none)
    (:repair, _, _) => @is_repairing = needs_repair(ring)
    else => return false
  }

  true
}

fn Lesson.hop(edit self, ring: Ring) -> Bool {
  door = @door() else return false
  stop = route.next_stop(ring, door, @color() else return false) else return false
  if edit @run is some(run) { run.set_out(:hop(door, stop)) }
  true
}

// A retirement may take away the door where the runner waits, or end the run by handing that door
// the color.
pub fn Lesson.follow_retirement(edit self, ring: Ring) {
  door = @door() else return
  if not @is_choosing() {
    if edit @run is some(run) { run.call_at(door, ring) }
  } else if not ring.burrows.has(door) {
    @run = Run(ring.keeper_of(door), none, ring)
  }
}

// Returns the leg that the runner has just finished, if it has.
pub fn Lesson.step(edit self, ring: Ring, seconds: F32) -> Leg? {
  if @is_repairing { @is_repairing = needs_repair(ring) }
  if edit @run is some(run) { run.step(ring, seconds) } else { none }
}

// The threads wouldn't do for this, since they're a step behind the ledger.
fn needs_repair(ring: Ring) -> Bool {
  ring.burrows.any(
    (burrow, _) => Reach.all.any(reach => ring.condition_of(burrow, reach) != :sound)
  )
}

// Until there's a color, the runner wears its door's.
fn Run.new(start: Hue, color: Hue?, ring: Ring) -> Run {
  door = ring.keeper_of(start)
  runner = Runner(:lesson, color else door, door)
  var run = Run { start, color, runner, trip: Trip { doors: [] } }
  run.call_at(door, ring)
  run
}

fn Run.step(edit self, ring: Ring, seconds: F32) -> Leg? {
  leg = @runner.leg
  has_arrived = @runner.step(seconds)
  if leg is :hop(_, _) | :approach(_) { @chords[@chords.size - 1].to = @runner.at }
  if not has_arrived { return none }

  match leg {
    :hop(from, to) if not ring.burrows.has(to) => {
      @trip.dead_ends += 1
      @runner.head_for(:retreat(to, from), pause: 1)
    }
    :hop(_, door) | :retreat(_, door) | :approach(door) => @call_at(door, ring)
    else => panic("a lesson's runner only goes from door to door")
  }

  leg
}

// The runner waits at an open door, and goes on from a retired one to its heir.
fn Run.call_at(edit self, door: Hue, ring: Ring) {
  claim if ring.burrows.has(door) {
    @runner.leg == :wait(door)
      and @is_over == (@color is some(color) and is_first_from(color, door, ring.burrows))
  } else {
    @runner.leg is :approach(heir) and is_first_from(door, heir, ring.burrows)
  }

  if not ring.burrows.has(door) {
    @set_out(:approach(ring.keeper_of(door)))
    return
  }

  if @trip.doors.last() != door { @trip.doors.push(door) }
  @runner.head_for(:wait(door))
  @is_over = @color is some(color) and ring.keeper_of(color) == door
}

fn Run.set_out(edit self, leg: Leg) {
  @chords.push(Chord { from: @runner.at, to: @runner.at, hue: @runner.target, errand: :lesson })
  @runner.head_for(leg, pause: 0)
}

pub fn Trip.score(self) -> Text {
  detours = if @dead_ends == 0 {
    "no dead ends"
  } else {
    @dead_ends.with_noun("dead end", "dead ends")
  }

  "{(@doors.size - 1).with_noun("hop", "hops")} and {detours}"
}

pub fn Trip.path(self) -> Text { @doors.map(name_of).join(" → ") }
