import shading { vec2 }
import ./art/cast
import ./helpers/worlds { run_for }
import ./layout { door, place }
import ./world { most_nuts }

fn settled(burrows: [Hue], stock: [Hue]) -> World {
  var world = World(burrows, stock)
  run_for(edit world, 1s)
  world
}

test "the ring is for digging, and a burrow for retiring" {
  world = settled([0, 90, 115], [10, 45, 46, 300])
  expect intent_at(world, place(45, 105)) == :dig(45)
  expect intent_at(world, door(90)) == :retire(90)
  expect intent_at(world, door(0) - vec2(0, 16)) == :retire(0)
  expect Intent.dig(45).hint(world.ring) == "Dig here, and take 2 nuts from Lime"
  expect Intent.retire(0).hint(world.ring) == "Retire Poppy, and hand 1 nut to Lime"
}

test "a touch beside a burrow digs a little further off, if there's room" {
  world = settled([0, 90, 115], [])
  expect intent_at(world, door(10)) == :dig(15) and intent_at(world, door(350)) == :dig(345)
  expect intent_at(world, door(100)) == :refused(:crowded)
}

test "the last burrow can't be retired" {
  expect intent_at(settled([30], []), door(30)) == :refused(:last_burrow)
}

test "a touch leaves a mound alone while it's still rising or falling" {
  var world = settled([0, 90], [])
  for point in [door(200), door(200), door(90), door(90)] {
    intent_at(world, point).carry_out(edit world)
    for _ in 0..10 { world.step() }
  }

  expect world.ring.burrows.keys().sorted() == [0, 200]
}

test "a touch in the clearing scatters a handful, while there's room" {
  var world = settled([0], List.filled(most_nuts - 8, 0))
  intent_at(world, vec2(9, 9)).carry_out(edit world)
  expect world.ring.nuts.size == most_nuts - 2
  intent_at(world, vec2(9, 9)).carry_out(edit world)
  expect world.ring.nuts.size == most_nuts and intent_at(world, vec2(9, 9)) == :refused(:full)
}

test "a touch on a hoard searches for the nearest nut" {
  world = settled([90], [80, 85, 88])
  for id, body in world.nuts.bodies { expect intent_at(world, body.at + 1) == :search(id) }
}

test "a keeper's head is its own, even where it's nearer to the next door" {
  expect intent_at(settled([75, 90], []), door(90) - vec2(0, 16)) == :retire(90)
}

test "a nut that lies beside a keeper's head is searched for" {
  world = settled([334], List.filled(20, 330))
  for id, body in world.nuts.bodies {
    if body.at.x < door(334).x - 7 { expect intent_at(world, body.at) == :search(id) }
  }
}

test "a mound and its keeper can be touched from foot to head, however near the neighbors are" {
  (burrow, gap) = (each(0..72) * 5, each(15, 18, 22))
  world = settled([burrow, wheel.turned(burrow, gap), wheel.turned(burrow, 360 - gap)], [])
  for up in -5..=19 {
    expect intent_at(world, door(burrow) - vec2(0, F32(up))) == :retire(burrow)
  }

  for side in -9..=9 {
    expect intent_at(world, door(burrow) + vec2(F32(side), 0)) == :retire(burrow)
  }
}

test "every hoarded nut can be touched, unless its keeper sits in front of it" {
  burrow = each(0..72) * 5
  world = settled([burrow], List.filled(60, burrow))
  for id, body in world.nuts.bodies {
    offset = body.at - door(burrow)
    is_hidden = offset.x.abs() < 5 and -20 < offset.y < 0
    expect is_hidden or intent_at(world, body.at) == :search(id)
  }
}

type Upset = calm | retirement | newcomer | return_of_keeper

// Only a keeper near the top of the ring has its head among the nuts.
type NearTop = Int where -30 <= it <= 30
type Frames = Int where 0 <= it <= 90

// Every third nut is being sought, and the others may be changing hands.
fn busy_hoard(burrow: Hue, upset: Upset, time: u16) -> World {
  var world = settled([burrow, 180], List.filled_by(60, k => wheel.turned(burrow, 359 - k % 30)))
  world.time = F64(time)
  for id in 0..60 by 3 { world.search(id) }
  match upset {
    :calm => {}
    :newcomer => world.dig(wheel.turned(burrow, 345))
    :retirement | :return_of_keeper => world.retire(burrow)
  }

  if upset == :return_of_keeper {
    for _ in 0..20 { world.step() }
    world.bring_back()
  }

  world
}

test "a touch on any part of a nut that's seen in a hoard searches for it, or is refused" (
  turn: NearTop,
  upset: Upset,
  frames: Frames,
  time: u16,
) {
  burrow = (turn + 360) % 360
  before = busy_hoard(burrow, :calm, time).nuts.bodies
  var world = busy_hoard(burrow, upset, time)
  for _ in 0..frames { world.step() }
  agoutis = cast.agoutis(world)
  for id, body in world.nuts.bodies {
    is_beneath_another = body.stage is :hoarded
      and world.nuts.bodies.any((other, above) => other != id and above.at == body.at)
    if body.at != before[id].at or is_beneath_another { continue }
    for point in [body.at] + List.filled_by(12, k => body.at + place(F32(k) * 30, 2.3)) {
      is_hidden =
        body.stage is :hoarded and agoutis.any(agouti => agouti.covers(point, F32(world.time)))
      if is_hidden { continue }
      intent = intent_at(world, point)
      if id % 3 == 0 {
        expect intent is :refused(_)
          and intent.hint(world.ring) == "This nut is already being sought"
      } else if body.stage is :hoarded {
        expect intent == :search(id)
      } else {
        expect intent is :refused(_) and intent.hint(world.ring) == "This nut is changing hands"
      }
    }
  }
}

test "where a nut has arrived in a hollow that another hasn't left, a touch goes to the one on top" {
  var world = busy_hoard(0, :newcomer, 0)
  for _ in 0..56 { world.step() }
  (beneath, on_top) = (world.nuts.bodies[15], world.nuts.bodies[20])
  expect beneath.at == on_top.at and intent_at(world, on_top.at) == :refused(:changing_hands)
}

test "the half of a nut that shows past a keeper's head is the nut's, and the head is the keeper's" {
  world = settled([12, 180], List.filled(40, 10))
  expect intent_at(world, door(12) + vec2(2, -18)) is :search(_)
  expect intent_at(world, door(12) + vec2(-0.3, -17.2)) == :retire(12)
}

test "when every hoarded nut is being sought, the refusal doesn't say that the hoards are empty" {
  var world = settled([0, 90], [80])
  world.search(0)
  expect Deed.search.somewhere(edit world).hint(world.ring)
    == "Every hoarded nut is already being sought"

  world = settled([0, 90], [])
  world.scatter(vec2(0, 0), 1)
  expect Deed.search.somewhere(edit world).hint(world.ring)
    == "There's no nut in any hoard to search for"
}

test "a lesson takes a door and then an exact color, and then touches do what they always did" {
  var world = settled([0, 90, 115], [80])
  nut = world.nuts.bodies[0].at
  places = [door(90), door(10), door(100), nut, vec2(9, 9)]
  usual = places.map(at => intent_at(world, at))
  world.toggle_lesson()
  expect places.map(at => intent_at(world, at))
    == [:pick(:door(90)), :pick(:miss), :pick(:miss), :pick(:miss), :pick(:miss)]

  Intent.pick(:door(0)).carry_out(edit world)
  expect places.map(at => intent_at(world, at))
    == [:pick(:door(90)), :pick(:color(10)), :pick(:color(100)), :pick(:nut(0)), :pick(:miss)]
  expect places.map(at => intent_at(world, at).hint(world.ring) else "") == [
    "Start at Lime's door",
    "Pick this color, 10°",
    "Pick this color, 100°",
    "Pick this nut's color, 80°",
    "",
  ]

  Intent.pick(:nut(0)).carry_out(edit world)
  expect world.lesson?.color() == 80 and places.map(at => intent_at(world, at)) == usual
}

test "a lesson can pick the last burrow, one that's still rising, and a nut that's being sought" {
  var world = settled([90], [80, 81])
  world.toggle_lesson()
  expect intent_at(world, door(90)) == :pick(:door(90))
  world.dig(200)
  world.search(0)
  world.step()
  expect intent_at(world, door(200)) == :pick(:door(200))
  Intent.pick(:door(200)).carry_out(edit world)
  expect intent_at(world, world.nuts.bodies[0].at) == :pick(:nut(0))
}
