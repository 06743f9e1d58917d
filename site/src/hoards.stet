// Where nuts are filed. Outside the ring is a honeycomb of hollows, which each hold one nut.
import shading { Vec2 }
import ./layout
import ./ring { Nut, Ring, elbow_room }
import ./wheel { Arc, Hue, clockwise, turned }

const rows = 6
const columns = 152
pub const hollow_count = rows * columns

// A hoard may reach this many degrees past its keeper's door.
const overhang = 8

// A hoard is about this much of its arc's length, and the rest is grass. In a shorter one, a full
// ring's nuts would sometimes crowd each other out.
const hoard_share: F32 = 0.65

pub type Hollow = Int where 0 <= it < hollow_count

// How far around the ring a hollow is, in quarters of a column. That's odd, so that no hollow lies
// at a whole degree, on the very edge of an arc.
fn quarters(hollow: Hollow) -> Int { hollow / rows * 4 + hollow % 2 * 2 + 1 }

const hollows: List<Vec2> = List.filled_by(hollow_count, k => {
  layout.place(F32(quarters(k)) * 90 / F32(columns), 117 + F32(k % rows) * 4.3)
})

pub fn position(hollow: Hollow) -> Vec2 { hollows[hollow] }

// The first hue after a hollow, as it's seen from the middle.
fn bearing(hollow: Hollow) -> Hue { (quarters(hollow) * 90 / columns + 1) % wheel.degrees }

// Where the hoard of an arc's keeper may lie.
fn bounds_of(arc: Arc) -> Arc {
  Arc { ..arc, end: turned(arc.end, min(overhang, clockwise(arc.end, arc.after))) }
}

// The least that digging could leave of a keeper's arc, without taking this nut.
fn least_arc(nut: Nut) -> Arc {
  size = max(clockwise(nut.hue, nut.keeper) + 1, elbow_room)
  Arc { after: turned(nut.keeper, wheel.degrees - size), end: nut.keeper }
}

// A hoard is a smaller copy of its keeper's arc, with the nuts in order of color. A nut won't be
// shifted when a new burrow takes the far end of that arc, so it's put where it would still be in
// bounds. If there's no room there, it's put in today's bounds, or else as near to them as can be.
pub fn hollow_for(nut: Nut, ring: Ring, taken: Set<Hollow>) -> Hollow {
  (lasting, bounds) = (bounds_of(least_arc(nut)), bounds_of(ring.arc_of(nut.keeper)))
  ideal = layout.place(F32(nut.keeper) + 3 - F32(clockwise(nut.hue, nut.keeper)) * hoard_share, 124)
  var best: Hollow = 0, least_misfit = Int.max_value(), least_distance = F32.max_value()
  for hollow, at in hollows {
    misfit = if lasting.has(bearing(hollow)) { 0 } else { 1 + bounds.gap_to(bearing(hollow)) }
    distance = (at - ideal).length_squared()
    is_better = misfit < least_misfit or (misfit == least_misfit and distance < least_distance)
    if is_better and not taken.has(hollow) {
      (best, least_misfit, least_distance) = (hollow, misfit, distance)
    }
  }

  best
}
