// The whole clearing. The ring's ledger says what's true, and everything else catches up with it.
import random
import shading { Vec2 }
import ./bursts { Burst }
import ./chords { Chord }
import ./errands
import ./garden { Garden }
import ./hoards
import ./journal { Arrival, Journal }
import ./layout
import ./lesson { Lesson, Request }
import ./mounds { Mounds }
import ./nuts { Nuts, is_home }
import ./ring { NutId, Ring }
import ./runner { Runner }
import ./shortcuts { Reach }
import ./threads { Threads }
import ./wheel { Hue }

pub const step_seconds: F32 = 1.0 / 60.0

// The hoards have hollows for more than this, so a nut can always find one.
pub const most_nuts = 400

claim most_nuts < hoards.hollow_count

// The next scout sets out when `scout_readiness` reaches 1.
pub data World {
  ring: Ring,
  nuts: Nuts,
  mounds: Mounds = Mounds(),
  threads: Threads = Threads(),
  garden: Garden = Garden(),
  runners: List<Runner> = [],
  chords: List<Chord> = [],
  bursts: List<Burst> = [],
  journal: Journal = Journal(),
  scout_readiness: F32 = 0,
  lesson: Lesson? = none,
  luck: random.Rng,
  time: F64 = 0.0,
}

// A ring of these burrows, whose keepers all know the right shortcuts, and have hoarded nuts of the
// colors in `stock`.
pub fn World.new(burrows: [Hue], stock: [Hue], seed: Int = 1) -> World {
  require not burrows.is_empty()

  var ring = Ring(burrows[0])
  for hue in burrows[1..] { _ = ring.dig(hue) }
  for hue in ring.burrows.keys() {
    for reach in Reach.all { ring.repair(hue, reach) }
  }

  var nuts = Nuts()
  for hue in stock {
    id = ring.scatter(hue)
    nuts.stock(id, ring)
  }

  World { ring, nuts, luck: random.new(seed) }
}

pub fn World.dig(edit self, hue: Hue) {
  // If there's room, that burrow opens, and no other opens or closes.
  spec has_room = every burrow, _ in old @ring.burrows { wheel.apart(burrow, hue) >= 15 }
  claim every h: Hue {
    @ring.burrows.has(h) == ((old @ring.burrows).has(h) or (h == hue and has_room))
  }

  // Every nut on the screen is where it was, and one outside the new arc that was at home still is.
  // So the steps that follow leave it there.
  claim identical(@nuts, old @nuts)
  claim every id, nut in old @ring.nuts {
    if @nuts.bodies.get(id) is some(body)
        and is_home(body, nut)
        and not @ring.arc_of(hue).has(nut.hue) {
      is_home(body, @ring.nuts.get(id))
    }
  }

  if @ring.dig(hue) { @welcome(hue, :newcomer) }
}

pub fn World.bring_back(edit self) {
  // If there's room, the burrow that retired last opens with the shortcuts that it had.
  spec left = old @ring.retiree
  spec has_room = left is some(keeper)
    and every burrow, _ in old @ring.burrows { wheel.apart(burrow, keeper.burrow) >= 15 }
  claim if not has_room { identical(self, old self) }
  claim every h: Hue {
    @ring.burrows.get(h)
      == if has_room and left?.burrow == h { left?.known } else { (old @ring.burrows).get(h) }
  }

  // No nut is lost, from the ledger or the screen, and one that's at home in another arc still is.
  claim identical(@nuts, old @nuts)
  claim every id, nut in old @ring.nuts { @ring.nuts.get(id)?.hue == nut.hue }
  claim every id, nut in old @ring.nuts {
    if left is some(keeper)
        and @nuts.bodies.get(id) is some(body)
        and is_home(body, nut)
        and not @ring.arc_of(keeper.burrow).has(nut.hue) {
      is_home(body, @ring.nuts.get(id))
    }
  }

  burrow = @ring.retiree?.burrow else return
  if @ring.bring_back() { @welcome(burrow, :returner) }
}

// Catches up with a burrow that the ledger has just opened. A lesson needn't hear of it, since no
// door closes, and no other burrow gains a color.
fn World.welcome(edit self, hue: Hue, arrival: Arrival) {
  @bursts.push(Burst { kind: :earth, at: layout.door(hue), hue, radius: 34 })
  moved = @ring.count_in(@ring.arc_of(hue))
  @journal.add(:opened(hue, arrival, @ring.next_door(hue), moved, @ring.nuts.size - moved))
}

pub fn World.retire(edit self, burrow: Hue) {
  // Unless it's the last, that burrow closes, and no other opens or closes.
  spec is_last = old @ring.burrows.size == 1
  claim every h: Hue {
    @ring.burrows.has(h) == ((old @ring.burrows).has(h) and (h != burrow or is_last))
  }

  // No nut is lost, from the ledger or the screen, and one that's at home elsewhere still is.
  claim identical(@nuts, old @nuts)
  claim every id, nut in old @ring.nuts { @ring.nuts.get(id)?.hue == nut.hue }
  claim every id, nut in old @ring.nuts {
    if @nuts.bodies.get(id) is some(body) and is_home(body, nut) and nut.keeper != burrow {
      is_home(body, @ring.nuts.get(id))
    }
  }

  if not @ring.retire(burrow) { return }
  if edit @lesson is some(open) { open.follow_retirement(@ring) }
  @bursts.push(Burst { kind: :earth, at: layout.door(burrow), hue: burrow, radius: 24 })
  @journal.add(:retired(burrow, @ring.keeper_of(burrow), @ring.count_in(@ring.arc_of(burrow))))
}

// Tosses nuts of any color into the clearing, or as many as the ring has room for.
pub fn World.scatter(edit self, from: Vec2, count: Int) {
  // The ring fills up to 400 nuts, and no further.
  claim if count >= 0 and old @ring.nuts.size <= 400 {
    @ring.nuts.size == min(old @ring.nuts.size + count, 400)
  }

  near = from.normalize_or_zero() * min(from.length(), 58)
  for _ in 0..min(count, most_nuts - @ring.nuts.size) {
    hue = @luck.below(wheel.degrees)
    landing = near + layout.place(@chance() * 360, 5 + @chance() * 19)
    @nuts.toss(@ring.scatter(hue), hue, from, landing)
  }
}

// The search starts somewhat past the nut's keeper, so the runner has most of the ring to cross.
pub fn World.search(edit self, nut: NutId) {
  // A searcher sets out from an open burrow, which is the nut's keeper only if there's no other.
  claim if (old self).can_search_for(nut) {
    @runners.last() is some(searcher)
      and searcher.errand == :search(nut)
      and searcher.target == @ring.nuts[nut].hue
      and searcher.leg is :approach(burrow)
      and @ring.burrows.has(burrow)
      and (burrow != @ring.nuts[nut].keeper or every other, _ in @ring.burrows { other == burrow })
  }

  if not @can_search_for(nut) { return }
  hue = @ring.nuts[nut].hue
  var start = @ring.next_door(@ring.keeper_of(wheel.turned(hue, @luck.below(120))))
  if start == @ring.keeper_of(hue) { start = @ring.next_door(start) }
  @runners.push(Runner(:search(nut), hue, start))
}

pub fn World.can_search_for(self, nut: NutId) -> Bool {
  @nuts.bodies.get(nut)?.stage == :hoarded and not @is_spoken_for(nut)
}

pub fn World.plant(edit self, nut: NutId, at: Vec2) {
  hue = @ring.nuts[nut].hue
  @garden.plant(hue, at)
  @bursts.push(Burst { kind: :glitter, at, hue, radius: 20 })
  @nuts.remove(nut)
  @ring.plant(nut)
}

pub fn World.repair(edit self, burrow: Hue, reach: Reach) {
  end = @ring.right_end(burrow, reach)
  if not @ring.burrows.has(burrow) or @ring.burrows[burrow].end(reach) == end { return }
  @ring.repair(burrow, reach)
  @bursts.push(Burst { kind: :glitter, at: layout.door(end), hue: burrow, radius: 16 })
  @journal.add(:repaired(burrow, reach, end))
}

pub fn World.forget(edit self, burrow: Hue, ruin: Hue) {
  if not @ring.burrows.has(burrow) or @ring.burrows.has(ruin) { return }
  @ring.forget(burrow, ruin)
  @journal.add(:dead_end(burrow, ruin))
}

pub fn World.toggle_lesson(edit self) {
  claim identical(self, World { ..old self, lesson: @lesson })

  @lesson = if @lesson is none { Lesson() } else { none }
}

pub fn World.is_choosing(self) -> Bool { @lesson is some(open) and open.is_choosing() }

// Returns false if there's no lesson, or it isn't the time for that.
pub fn World.teach(edit self, request: Request) -> Bool {
  claim identical(self, World { ..old self, lesson: @lesson })

  if edit @lesson is some(open) { open.grant(request, @ring) } else { false }
}

fn World.step_lesson(edit self) {
  // A lesson never moves, plants or loses a nut, or sends anyone who could.
  claim identical(@nuts, old @nuts) and identical(@ring.nuts, old @ring.nuts)
  claim @ring.planted == old @ring.planted and identical(@runners, old @runners)

  finished = if edit @lesson is some(open) { open.step(@ring, step_seconds) } else { none }
  if finished is :retreat(ruin, burrow) { @forget(burrow, ruin) }
  if finished is :hop(_, door) | :approach(door) and @ring.burrows.has(door) { @mounds.stir(door) }
}

pub fn World.burrow_near(self, at: Vec2) -> Hue { @ring.nearest_burrow(layout.hue_at(at)) }

// Whether a runner has already been sent for this nut.
pub fn World.is_spoken_for(self, nut: NutId) -> Bool {
  @runners.any(runner => runner.errand == :file(nut) or runner.errand == :search(nut))
}

// A random number from 0 to 1.
pub fn World.chance(edit self) -> F32 { F32(@luck.float()) }

pub fn World.step(edit self) {
  // Time alone opens or closes no burrow, and doesn't change who's remembered.
  claim every hue: Hue { @ring.burrows.has(hue) == (old @ring.burrows).has(hue) }
  claim @ring.retiree == old @ring.retiree

  @time += step_seconds
  @mounds.step(@ring, step_seconds)
  @threads.step(@ring, step_seconds)
  @nuts.step(@ring, step_seconds)
  @garden.step(step_seconds)
  bursts.age(edit @bursts, step_seconds)
  chords.fade(edit @chords, step_seconds)
  errands.step(edit self, step_seconds)
  @step_lesson()
}
