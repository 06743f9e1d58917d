// The nuts as they're seen. When the ledger gives one a new keeper, it hops along to that hoard.
import math { pi }
import shading { Vec2, saturate, sin, vec2 }
import ./hoards { Hollow, is_beside_arc, is_lasting }
import ./layout
import ./ring { Nut, NutId, Ring }
import ./wheel { Hue }

// A nut's stages, in order. One that's `migrating` sets off when its `delay` is over, so that a
// handover makes a procession.
pub type Stage =
  | falling(from: Vec2, to: Vec2, progress: F32)
  | lying
  | carried
  | migrating(delay: F32)
  | hoarded

pub data Berth { burrow: Hue, hollow: Hollow }

// `height` is how far it is above the ground. `shine` is 1 while it's on the move, and then fades.
pub data Body {
  hue: Hue,
  at: Vec2,
  stage: Stage,
  berth: Berth? = none,
  height: F32 = 0,
  shine: F32 = 0,
}

pub type Nuts { pub readonly bodies: Map<NutId, Body> = Map() }

const hop_speed: F32 = 42
const lane_radius: F32 = 110

pub fn Nuts.new() -> Nuts { Nuts {} }

// Puts a nut straight into its hoard.
pub fn Nuts.stock(edit self, id: NutId, ring: Ring) {
  (hue, berth) = (ring.nuts[id].hue, @berth_for(id, ring))
  @bodies[id] = Body { hue, at: hoards.position(berth.hollow), stage: :hoarded, berth }
}

pub fn Nuts.toss(edit self, id: NutId, hue: Hue, from: Vec2, to: Vec2) {
  @bodies[id] = Body { hue, at: from, stage: :falling(from, to, 0) }
}

pub fn Nuts.carry(edit self, id: NutId, at: Vec2) {
  @bodies[id] = Body { ..@bodies[id], at: at + vec2(0, 4), height: 4, stage: :carried, berth: none }
}

// A nut that's been brought to its keeper's door hops the rest of the way.
pub fn Nuts.file(edit self, id: NutId, ring: Ring) {
  @bodies[id] = Body { ..@bodies[id], stage: :migrating(0), berth: @berth_for(id, ring) }
}

pub fn Nuts.remove(edit self, id: NutId) { @bodies.swap_remove(id) }

pub spec fn is_home(body: Body, nut: Nut?) -> Bool {
  body.stage is :hoarded and nut is some(kept) and body.berth?.burrow == kept.keeper
}

spec fn has_stayed(was: Body, body: Body?) -> Bool {
  body is some(now)
    and now.stage is :hoarded
    and identical(now.at, was.at)
    and now.berth == was.berth
}

pub fn Nuts.step(edit self, ring: Ring, seconds: F32) {
  // No nut vanishes or changes color.
  claim @bodies.size == old @bodies.size
  claim every id, was in old @bodies { @bodies.get(id)?.hue == was.hue }

  // A nut that's in its keeper's hoard doesn't stir.
  claim every id, was in old @bodies {
    if is_home(was, ring.nuts.get(id)) { has_stayed(was, @bodies.get(id)) }
  }

  @hand_over(ring)
  for _, edit body in @bodies { body.step(seconds) }
}

spec fn Nuts.is_free(self, hollow: Hollow) -> Bool {
  every _, body in @bodies { body.berth?.hollow != hollow }
}

// Every berth is chosen here.
fn Nuts.berth_for(self, id: NutId, ring: Ring) -> Berth {
  // While there's room, no nut is put on another, out of bounds, or where it could be stranded.
  spec kept = ring.nuts[id]
  claim result.burrow == kept.keeper
  claim every hollow: Hollow {
    if @is_free(hollow) {
      @is_free(result.hollow)
        and (is_beside_arc(result.hollow, kept.keeper, ring)
          or not is_beside_arc(hollow, kept.keeper, ring))
        and (is_lasting(result.hollow, kept) or not is_lasting(hollow, kept))
    }
  }

  nut = ring.nuts[id]
  taken = Set.of(@bodies.filter_map((_, body) => body.berth?.hollow))
  Berth { burrow: nut.keeper, hollow: hoards.hollow_for(nut, ring, taken) }
}

// Sends on each nut that's in the hoard of someone who's no longer its keeper.
fn Nuts.hand_over(edit self, ring: Ring) {
  claim every id, was in old @bodies {
    if is_home(was, ring.nuts.get(id)) { has_stayed(was, @bodies.get(id)) }
  }

  var leaving = List<NutId>()
  for id, edit body in @bodies {
    invariant leaving.all(
      leaver => (old @bodies).get(leaver) is some(was) and not is_home(was, ring.nuts.get(leaver))
    )

    if body.berth is some(berth) and berth.burrow != ring.nuts[id].keeper {
      body.berth = none
      leaving.push(id)
    }
  }

  interval = min(0.16, 4 / F32(leaving.size + 1))
  for turn, id in leaving {
    @bodies[id].berth = @berth_for(id, ring)
    @bodies[id].stage = :migrating(0.6 + F32(turn) * interval)
  }
}

// A nut that has changed hands still lies in its old hollow until its turn comes. Only its position
// shows that: its berth is already the new one, and a nut that changes hands in the middle of a
// journey waits for its turn too. A nut that arrives is put exactly on its hollow, so they match.
pub fn Body.lies_in_hoard(self) -> Bool {
  @stage is :hoarded or (@stage is :migrating(_) and hoards.has_hollow_at(@at))
}

fn Body.step(edit self, seconds: F32) {
  @shine = saturate(@shine + (if @stage is :hoarded { -seconds } else { seconds * 3 }))
  if @stage is not :carried { @height = max(@height - seconds * 20, 0) }
  match @stage {
    :falling(from, to, progress) => @fall(from, to, progress + seconds / 1.3)
    :migrating(delay) if delay > 0 => @stage = :migrating(delay - seconds)
    :migrating(_) => @hop(seconds)
    :lying | :carried | :hoarded => {}
  }
}

// It flies in one high arc, and then bounces twice.
fn Body.fall(edit self, from: Vec2, to: Vec2, progress: F32) {
  @at = from.mix(to, 1 - (1 - progress).powi(2))
  @height = sin((progress * 1.2 + progress.powi(3) * 1.8) * pi).abs() * (1 - progress).powi(2) * 42
  @stage = if progress < 1 { :falling(from, to, progress) } else { :lying }
}

// It keeps to a lane between the burrows and the hoards, until it's nearly there.
fn Body.hop(edit self, seconds: F32) {
  goal = hoards.position(@berth?.hollow else panic("a migrating nut has a berth"))
  degrees = layout.degrees_at(@at)
  turn = layout.shortest_turn(degrees, layout.degrees_at(goal))
  toward = if turn.abs() < 7 {
    goal
  } else {
    layout.place(degrees + turn.clamp(-5, 5), lane_radius)
  }

  @at += (toward - @at).normalize_or_zero() * (hop_speed * seconds)
  @height = sin((goal - @at).length() / 11 * pi).abs() * 3.5
  if (goal - @at).length() <= hop_speed * seconds { (@at, @stage) = (goal, :hoarded) }
}
