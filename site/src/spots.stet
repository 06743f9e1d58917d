// What's under a point in the clearing. The sizes here are in the clearing's units.
import shading { Vec2, vec2 }
import ./art/cast
import ./layout { ring_radius }
import ./ring { NutId, Ring }
import ./wheel { Hue }
import ./world { World }

pub type Spot = burrow(Hue) | nut(NutId) | wheel(Hue) | grass

// About how large they're drawn. A nut reaches this far with its stalk.
const nut_radius: F32 = 3.7
const keeper_half_width: F32 = 5

// Away from the mounds, a point that's this near a nut's middle or the wheel's line is on it.
const nut_reach: F32 = 7
const wheel_reach: F32 = 12

// An oval of these radii holds a mound and its keeper. Its middle is a little above the door.
const mound_radii = vec2(11, 14)
const mound_rise: F32 = 6

pub fn spot_at(world: World, point: Vec2) -> Spot {
  if burrow_at(world.ring, point) is some(burrow) {
    if nut_seen_at(world, point) is some(nut) { return :nut(nut) }
    return :burrow(burrow)
  }

  if nut_near(world, point, nut_reach) is some(nut) { return :nut(nut) }
  if (point.length() - ring_radius).abs() < wheel_reach { return :wheel(layout.hue_at(point)) }
  :grass
}

// Whether it's on a mound that's still rising or falling, and not on a nut that shows there.
pub fn is_on_changing_mound(world: World, point: Vec2) -> Bool {
  world.mounds.all.any(mound => is_on_mound(point, mound.hue) and mound.is_changing())
    and nut_seen_at(world, point) is none
}

// Where two overlap, the lower one is in front.
fn burrow_at(ring: Ring, point: Vec2) -> Hue? {
  ring.burrows.keys()
    .filter(burrow => is_on_mound(point, burrow))
    .max_by(burrow => layout.door(burrow).y)
}

// The keeper who sits on top counts as part of the mound.
fn is_on_mound(point: Vec2, burrow: Hue) -> Bool {
  ((point - layout.door(burrow) + vec2(0, mound_rise)) / mound_radii).length() < 1
}

// A keeper hides a hoarded nut just where it's drawn, leaving out the tip of its nose.
fn nut_seen_at(world: World, point: Vec2) -> NutId? {
  nut = try nut_near(world, point, nut_radius)
  time = F32(world.time)
  is_hidden = world.nuts.bodies[nut].stage is :hoarded and world.mounds.all.any(mound => {
    mound.is_open
      and (point.x - layout.door(mound.hue).x).abs() < keeper_half_width
      and cast.keeper(mound, time).covers(point, time)
  })

  if is_hidden { none } else { nut }
}

// Every nut that lies in a hoard counts, or a touch on it would go to whatever is beside it. A nut
// may arrive in a hollow before another has left it, and then the one that's leaving is drawn on
// top.
fn nut_near(world: World, point: Vec2, reach: F32) -> NutId? {
  near = world.nuts.bodies.filter_map((id, body) => {
    distance = (body.at - point).length()
    if distance < reach and body.lies_in_hoard() {
      (distance, body.stage is :hoarded, id)
    } else {
      none
    }
  })

  near.min_by(((distance, is_beneath, _)) => (distance, is_beneath))?.2
}
