// Turns what's happening in the world into lamps, ribbons and beams.
import shading { mix, rgb, white }
import ../chords { Chord }
import ../colors { color_of }
import ../layout
import ../mounds { Mound }
import ../threads { Thread }
import ../wheel { Arc }
import ../world { World }
import ./arcs { Ribbon }
import ./beams { Beam }
import ./lamps { Lamp }

pub fn doorways(world: World) -> List<Lamp> {
  world.mounds.all.map(mound => Lamp {
    at: layout.door(mound.hue),
    radius: 46,
    color: (color_of(F32(mound.hue)) + 0.15) * (mound.height * (2.2 + mound.bustle * 3)),
  })
}

pub fn ribbons(mounds: [Mound], chosen: Arc?) -> List<Ribbon> {
  mounds.map(mound => Ribbon {
    end: F32(mound.hue),
    size: mound.arc,
    color: color_of(F32(mound.hue)),
    emphasis: if chosen?.end == mound.hue { 1 } else { 0 },
  })
}

// A sound shortcut is a faint line in its keeper's color. The others are drained of it, and frayed.
pub fn shortcut(thread: Thread) -> Beam {
  beam = Beam {
    from: layout.door(thread.burrow),
    to: layout.place(thread.end, layout.ring_radius),
    color: color_of(F32(thread.burrow)).mix(white, thread.gleam * 0.3) * thread.presence,
    radius: mix(0.17, 0.4, thread.gleam),
    at_start: mix(0.24, 1.4, thread.gleam),
    at_end: mix(0.04, 1.4, thread.gleam),
    bead: 0.6,
  }

  (radius, strength) = (mix(0.3, 0.5, thread.gleam), mix(0.4, 1.4, thread.gleam))
  frayed = Beam { ..beam, radius, at_start: strength, at_end: strength, bead: 0 }
  match thread.condition {
    :sound => beam
    :outdated => Beam { ..frayed, color: rgb(0.8, 0.85, 0.9) * thread.presence, fray: 0.5 }
    :broken => Beam { ..frayed, color: rgb(2, 0.3, 0.15) * thread.presence, fray: 0.65 }
  }
}

pub fn runs(world: World) -> List<Beam> {
  taught = world.lesson?.run?.chords else []
  (world.chords + taught + world.runners.filter_map(chords.behind)).map(run)
}

fn run(chord: Chord) -> Beam {
  color = match chord.errand {
    :search(_) | :lesson => (color_of(F32(chord.hue)) + 0.05) * 3
    :file(_) => color_of(F32(chord.hue)) * 0.8
    :scout(_, _) => rgb(0.4, 0.48, 0.56)
  }

  is_search = chord.errand is :search(_) | :lesson
  Beam {
    from: chord.from,
    to: chord.to,
    color: color * chord.life.powi(2),
    radius: if is_search { 0.3 + chord.life * 0.45 } else { 0.32 },
    bead: if is_search { 1.5 } else { 0 },
  }
}

// A nut that isn't in a hoard lights the grass around it.
pub fn loose_nuts(world: World) -> List<Lamp> {
  world.nuts.bodies.filter_map((_, body) => {
    if body.shine == 0 { return none }
    Lamp { at: body.at, radius: 17, color: color_of(F32(body.hue)) * (body.shine * 1.6) }
  })
}

pub fn flowers(world: World) -> List<Lamp> {
  world.garden.flowers.map(flower => Lamp {
    at: flower.at,
    radius: 22,
    color: color_of(F32(flower.hue)) * (flower.bloom() * (0.5 + flower.freshness() * 3)),
  })
}
