// What a lesson adds to the clearing: the ways from the runner's door, and a mark on its color.
import shading { rgb, white }
import ../colors { color_of }
import ../intents { Intent }
import ../layout { ring_radius }
import ../world { World }
import ./beams { Beam }

// The taken way is gold, and the others are white. A wrong shortcut is frayed, as its thread is.
pub fn ways(world: World) -> List<Beam> {
  lesson = world.lesson else return []
  from = layout.door(lesson.door() else return [])
  offers = lesson.offers(world.ring)

  // Ways that end at the same door share a beam, since their light would add up to white.
  offers
    .filter(offer => offers.first_where(other => other.end == offer.end) == offer)
    .map(offer => {
      is_taken = offer.verdict == :taken
      Beam {
        from,
        to: layout.door(offer.end),
        color: if is_taken { rgb(2.4, 1.1, 0.06) } else { white * 0.55 },
        radius: if is_taken { 0.9 } else { 0.45 },
        fray: if offer.condition == :sound { 0 } else { 0.5 },
        bead: 1,
      }
    })
}

// A needle crosses the wheel at the lesson's color, or at the one that a touch would pick. It ends
// in a bead of that color.
pub fn mark(world: World, intent: Intent) -> List<Beam> {
  degrees = F32(match intent {
    :pick(:color(hue)) => hue
    :pick(:nut(nut)) => world.ring.nuts[nut].hue
    else => world.lesson?.color() else return []
  })

  out = layout.place(degrees, 1)
  (inner, outer) = (out * (ring_radius - 9), out * (ring_radius + 9))
  [
    Beam { from: inner, to: outer, color: white * 2, radius: 0.5 },
    Beam { from: outer, to: outer + out * 0.5, color: color_of(degrees) * 3, radius: 2.2 },
  ]
}
