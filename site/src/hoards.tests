import random
import ./deeds { Deed }
import ./helpers/worlds { reshape }
import ./nuts { Body }
import ./plain_ring { PlainRing }
import ./session
import ./wheel { Hue }
import ./world { World, most_nuts }

const the_400_nuts = wheel.spread(400)

fn settle(edit world: World) {
  world.step()
  while world.nuts.bodies.any((_, body) => body.stage is not :hoarded) { world.step() }
}

fn hoard_of(world: World, keeper: Hue) -> List<Body> {
  world.nuts.bodies.values().filter(body => body.berth?.burrow == keeper)
}

// How many of them lie from one angle, clockwise, to another.
fn count_between(bodies: [Body], from: Int, to: Int) -> Int {
  bodies.count(body => plain_ring.lies_between(body.at, from, to))
}

// The number of nuts that don't lie beside their keepers' arcs.
fn count_strays(world: World) -> Int {
  plain = PlainRing(world.ring.burrows.keys())
  world.nuts.bodies.count((_, body) => not plain.is_beside_arc(body.at, plain.keeper_of(body.hue)))
}

// Digs, lets the nuts settle, and returns those that moved and those that didn't.
fn dig_and_settle(edit world: World, site: Hue) -> (List<Body>, List<Body>) {
  before = copy world.nuts.bodies
  world.dig(site)
  settle(edit world)
  (
    world.nuts.bodies.filter((id, body) => body != before[id]).values(),
    world.nuts.bodies.filter((id, body) => body == before[id]).values(),
  )
}

// The claims know where a hollow is only by its bearing.
test "each hollow is seen in the degree before its bearing" {
  for hollow in 0..hollow_count {
    expect 0.01
      < -layout.shortest_turn(F32(bearing(hollow)), layout.degrees_at(position(hollow)))
      < 0.99
  }
}

test "in a full ring, each of three hoards lies beside its own arc" {
  world = World([60, 180, 300], the_400_nuts)
  expect count_strays(world) == 0
  for (keeper, count, from, to) in [(60, 134, 300, 68), (180, 133, 60, 188), (300, 133, 180, 308)] {
    hoard = hoard_of(world, Hue(keeper))
    expect hoard.size == count and count_between(hoard, from, to) == count
  }
}

test "a burrow that's dug just past a full hoard has none of that hoard behind it" {
  var world = World([180], the_400_nuts)
  (moved, stayed) = dig_and_settle(edit world, 200)
  expect count_strays(world) == 0
  expect moved.size == 22 and count_between(moved, 180, 208) == 22
  expect stayed.size == 378 and count_between(stayed, 188, 200) == 0
}

test "a burrow that takes most of a full hoard leaves the rest beside their own arc" {
  var world = World([180], the_400_nuts)
  (moved, stayed) = dig_and_settle(edit world, 165)
  expect count_strays(world) == 0
  expect moved.size == 383 and count_between(moved, 173, 180) == 0
  expect stayed.size == 17 and count_between(stayed, 165, 188) == 17
}

fn perform(edit world: World, deed: Deed) { deed.somewhere(edit world).carry_out(edit world) }

test "no nut strays when seven keepers retire, the ring is filled and six more dig" {
  set_time_limit(3m)
  var world = session.first_world()
  for _ in 0..7 { perform(edit world, :retire) }
  while world.ring.nuts.size < most_nuts { perform(edit world, :scatter) }
  settle(edit world)
  for _ in 0..6 { perform(edit world, :dig) }
  settle(edit world)
  expect world.ring.burrows.size == 9 and world.nuts.bodies.size == 400
  expect count_strays(world) == 0
}

test "400 nuts of one color each have a place of their own" {
  world = World(session.first_world().ring.burrows.keys(), List.filled(400, 100))
  hoard = hoard_of(world, 118)
  expect hoard.size == 400 and hoard.all(body => body.stage is :hoarded and body.at.length() < 139)
  expect hoard.all(body => hoard.count(other => (other.at - body.at).length() < 4) == 1)
  expect_no_room_passed_over(world, hoard)
}

// How far around the ring a nut lies from its keeper's door. It's negative before the door.
fn degrees_past(body: Body, door: Hue) -> F32 {
  layout.shortest_turn(F32(door), layout.degrees_at(body.at))
}

test "each opening hoard is one band that leads up to its door in order of color, among grass" {
  world = session.first_world()
  for door, _ in world.ring.burrows {
    band = hoard_of(world, door).sorted_by(body => degrees_past(body, door))
    expect degrees_past(band[band.size - 1], door) > 0
    for k in 1..band.size {
      // A nut is about 4.5 wide, so there's never room for another between two neighbors.
      expect band[..k].any(earlier => (earlier.at - band[k].at).length() < 9)
      expect band[..k].all(earlier => layout.shortest_turn(F32(earlier.hue), F32(band[k].hue)) > -6)
    }

    for _, other in world.nuts.bodies {
      expect other.berth?.burrow == door or band.all(body => (body.at - other.at).length() > 14)
    }
  }
}

type Sites = List<Hue> where it.size <= 12

test "a full ring of scattered colors lies beside the right arcs, whatever is dug and retired" (
  first: Hue,
  others: List<Hue>,
  sites: Sites,
  seed: u16,
) {
  set_time_limit(3m)
  var luck = random.new(seed)
  var world = World([first] + others, List.filled_by(400, _ => luck.below(360)))
  expect count_strays(world) == 0
  for site in sites {
    reshape(edit world, site)
    settle(edit world)
    expect count_strays(world) == 0
  }
}

test "a burrow can be dug anywhere in a full hoard, and strand no nut" {
  set_time_limit(3m)
  var world = World([350], the_400_nuts)
  _ = dig_and_settle(edit world, (350 + each(3..=69) * 5) % 360)
  expect count_strays(world) == 0
}

// No two nuts share a hollow, and none of those in `placed` passed over a free one that's within
// its bounds, or a degree nearer to them.
fn expect_no_room_passed_over(world: World, placed: [Body]) {
  plain = PlainRing(world.ring.burrows.keys())
  taken = Set.of(world.nuts.bodies.filter_map((_, body) => body.berth?.hollow))
  expect taken.size == world.ring.nuts.size
  free = List.filled_by(hollow_count, k => k).filter(k => not taken.has(k)).map(k => position(k))
  for keeper, _ in world.ring.burrows {
    hoard = placed.filter(body => plain.keeper_of(body.hue) == keeper)
    farthest = hoard.map(body => plain.degrees_astray(body.at, keeper)).max() else continue
    nearest_free = free.map(at => plain.degrees_astray(at, keeper)).min() else panic("none is free")
    expect farthest == 0 or (nearest_free > 0 and farthest < nearest_free + 1)
  }
}

type FewColors = List<Hue> where 1 <= it.size <= 4

test "when nuts have only a few colors, those that don't fit lie in the nearest free places" (
  first: Hue,
  others: List<Hue>,
  colors: FewColors,
  sites: Sites,
) {
  set_time_limit(3m)
  var world = World([first] + others, List.filled_by(400, k => colors[k % colors.size]))
  expect_no_room_passed_over(world, world.nuts.bodies.values())
  for site in sites {
    before = copy world.nuts.bodies
    reshape(edit world, site)
    settle(edit world)
    moved = world.nuts.bodies.filter((id, body) => body.berth != before[id].berth)
    expect_no_room_passed_over(world, moved.values())
  }
}
