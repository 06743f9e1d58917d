// Where nuts are filed. Outside the ring is a honeycomb of hollows, which each hold one nut.
import shading { Vec2 }
import ./layout
import ./ring { Nut, Ring, elbow_room, is_first_from }
import ./wheel { Arc, Hue, clockwise, turned }

const rows = 6
const columns = 152
pub const hollow_count = rows * columns

// A hoard may reach this many degrees past its keeper's door.
const overhang = 8

// A hoard is about this much of its arc's length, and the rest is grass. In a shorter one, a full
// ring's nuts would sometimes crowd each other out.
const hoard_share: F32 = 0.65

pub type Hollow = Int where 0 <= it < hollow_count

// How far around the ring a hollow is, in quarters of a column. That's odd, so that no hollow lies
// at a whole degree, on the very edge of an arc.
fn quarters(hollow: Hollow) -> Int { hollow / rows * 4 + hollow % 2 * 2 + 1 }

const hollows: List<Vec2> = List.filled_by(hollow_count, k => {
  layout.place(F32(quarters(k)) * 90 / F32(columns), 117 + F32(k % rows) * 4.3)
})

pub fn position(hollow: Hollow) -> Vec2 { hollows[hollow] }

pub fn has_hollow_at(point: Vec2) -> Bool { hollows.has(point) }

// The first hue after a hollow, as it's seen from the middle.
fn bearing(hollow: Hollow) -> Hue { (quarters(hollow) * 90 / columns + 1) % wheel.degrees }

// Where the hoard of an arc's keeper may lie.
fn bounds_of(arc: Arc) -> Arc {
  Arc { ..arc, end: turned(arc.end, min(overhang, clockwise(arc.end, arc.after))) }
}

// The least that digging could leave of a keeper's arc, without taking this nut.
fn least_arc(nut: Nut) -> Arc {
  size = max(clockwise(nut.hue, nut.keeper) + 1, elbow_room)
  Arc { after: turned(nut.keeper, wheel.degrees - size), end: nut.keeper }
}

// This is 0 in the `lasting` bounds, 1 in today's, and 1 more for each degree outside those.
fn misfit_of(hollow: Hollow, lasting: Arc, today: Arc) -> Int {
  hue = bearing(hollow)
  if lasting.has(hue) { 0 } else { 1 + today.gap_to(hue) }
}

// Whether a hollow is from the door before this keeper's to 8 degrees past its own.
pub spec fn is_beside_arc(hollow: Hollow, keeper: Hue, ring: Ring) -> Bool {
  is_first_from(bearing(hollow), keeper, ring.burrows) or clockwise(keeper, bearing(hollow)) <= 8
}

// Whether a hollow is from the nut's color, or from 15 degrees before its keeper's door, to 8 past.
pub spec fn is_lasting(hollow: Hollow, nut: Nut) -> Bool {
  spec before_door = clockwise(bearing(hollow), nut.keeper)
  before_door <= clockwise(nut.hue, nut.keeper) or before_door < 15 or before_door >= 360 - 8
}

// Whatever is dug or retired later, such a hollow is beside the arc while the nut has that keeper.
pub proof fn no_burrow_strands(hollow: Hollow, nut: Nut, later: Ring) {
  claim if is_lasting(hollow, nut) and is_first_from(nut.hue, nut.keeper, later.burrows) {
    is_beside_arc(hollow, nut.keeper, later)
  }
}

// A hoard is a smaller copy of its keeper's arc, with the nuts in order of color. A nut won't be
// shifted when a new burrow takes the far end of that arc, so it's put where it would still be in
// bounds. If there's no room there, it's put in today's bounds, or else as near to them as can be.
pub fn hollow_for(nut: Nut, ring: Ring, taken: Set<Hollow>) -> Hollow {
  // It's free if any hollow is, beside the arc if any free one is, and lasting if any free one is.
  claim every free: Hollow {
    if not taken.has(free) and is_first_from(nut.hue, nut.keeper, ring.burrows) {
      not taken.has(result)
        and (is_beside_arc(result, nut.keeper, ring) or not is_beside_arc(free, nut.keeper, ring))
        and (is_lasting(result, nut) or not is_lasting(free, nut))
    }
  }

  (lasting, today) = (bounds_of(least_arc(nut)), bounds_of(ring.arc_of(nut.keeper)))
  ideal = layout.place(F32(nut.keeper) + 3 - F32(clockwise(nut.hue, nut.keeper)) * hoard_share, 124)
  var best: Hollow = 0, least_misfit = Int.max_value(), least_distance = F32.max_value()
  for hollow, at in hollows {
    invariant least_misfit == Int.max_value()
      or (not taken.has(best) and least_misfit == misfit_of(best, lasting, today))
    invariant every seen in 0..hollow {
      taken.has(seen) or least_misfit <= misfit_of(seen, lasting, today)
    }

    // Most hollows are ruled out by distance alone, which is the quicker test.
    distance = (at - ideal).length_squared()
    if least_misfit == 0 and distance >= least_distance { continue }
    misfit = misfit_of(hollow, lasting, today)
    is_better = misfit < least_misfit or (misfit == least_misfit and distance < least_distance)
    if is_better and not taken.has(hollow) {
      (best, least_misfit, least_distance) = (hollow, misfit, distance)
    }
  }

  best
}
