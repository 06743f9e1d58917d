// The signs that a lesson puts up inside the ring. Each has a keeper's name, and any of the ways
// from the runner's door that end there.
import shading { Vec2, vec2 }
import ./layout
import ./lesson { Lesson }
import ./names { name_of }
import ./session
import ./ways { Offer }
import ./wheel { Hue }
import ./window_size

// A sign's post leads this far out, to its door.
const post_radius: F32 = 90

// This is in the clearing's units.
data Patch { middle: Vec2, size: Vec2 }

fn Patch.overlaps(self, other: Patch) -> Bool {
  (gap, reach) = (@middle - other.middle, (@size + other.size) / 2)
  gap.x.abs() < reach.x and gap.y.abs() < reach.y
}

data Sign { key door: Hue, name: Text, offers: List<Offer>, patch: Patch }

// Each sign stands as near to its door as it can without covering a keeper or another sign, if
// there's room for that at all. `em` is the size of the lettering.
fn signs_for(burrows: [Hue], offers: [Offer], em: F32) -> List<Sign> {
  var occupied =
    burrows.map(door => Patch { middle: layout.door(door) - vec2(0, 6), size: vec2(23, 26) })
  var signs = List<Sign>()
  for door in Set.of(burrows.sorted() + offers.map(offer => offer.end)) {
    name = if burrows.has(door) { name_of(door) } else { "{name_of(door)}'s ruin" }
    ending_here = offers.filter(offer => offer.end == door)
    letters = max(name.size, ending_here.map(offer => offer.way.label.size).max() else 0)
    size = vec2(F32(letters) * 0.52 + 1, F32(ending_here.size + 1) * 1.2) * em
    places =
      List.filled_by(45, k => Patch { middle: layout.place(F32(door), 88 - F32(k) * 2), size })
    patch =
      places.first_where(place => not occupied.any(other => place.overlaps(other))) else places[0]
    occupied.push(patch)
    signs.push(Sign { door, name, offers: ending_here, patch })
  }

  signs
}

pub view Signs(lesson: Lesson) {
  live burrows = session.world.ring.burrows.keys()
  live offers = lesson.offers(session.world.ring)
  live scale = window_size.pixels.y / layout.camera(window_size.pixels).size.y
  live font_size = (@scale * 8.5).clamp(9, 14)
  live signs = signs_for(@burrows, @offers, @font_size / @scale)

  <div class="signs" style.font-size="{@font_size}px">
    <svg aria-hidden="true">
      for sign in @signs {
        (from, to) =
          (sign.patch.middle * @scale, layout.place(F32(sign.door), post_radius) * @scale)
        <line x1={from.x} y1={from.y} x2={to.x} y2={to.y}/>
      }
    </svg>
    for sign in @signs {
      (corner, size) =
        ((sign.patch.middle - sign.patch.size / 2) * @scale, sign.patch.size * @scale)
      <div class="sign" style.left="{corner.x}px" style.top="{corner.y}px" style.width="{size.x}px">
        <div class="name">{sign.name}</div>
        for offer in sign.offers key offer.way {
          <div class="way" class.taken={offer.verdict == :taken}>{offer.way.label}</div>
        }
      </div>
    }
  </div>
}
