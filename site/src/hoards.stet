// Where nuts are filed. Outside the ring is a honeycomb of hollows, which each hold one nut.
import shading { Vec2 }
import ./layout
import ./ring { Nut }
import ./wheel { clockwise }

const rows = 6
const columns = 152
pub const hollow_count = rows * columns

pub type Hollow = Int where 0 <= it < hollow_count

const hollows: List<Vec2> = List.filled_by(hollow_count, k => {
  (column, row) = (k / rows, k % rows)
  layout.place((F32(column) + F32(row % 2) / 2) * 360 / F32(columns), 117 + F32(row) * 4.3)
})

pub fn position(hollow: Hollow) -> Vec2 { hollows[hollow] }

// A hoard is a small copy of its keeper's arc, with the nuts in order of color. So when a new
// burrow takes the far end of the arc, the nuts that stay needn't be shifted.
pub fn hollow_for(nut: Nut, taken: Set<Hollow>) -> Hollow {
  ideal = layout.place(F32(nut.keeper) + 3 - F32(clockwise(nut.hue, nut.keeper)) * 0.22, 124)
  var best: Hollow = 0, least = F32.max_value()
  for hollow, at in hollows {
    distance = (at - ideal).length_squared()
    if distance < least and not taken.has(hollow) { (best, least) = (hollow, distance) }
  }

  best
}
