// Which agoutis are in the picture, and how each is posed.
import math { pi }
import shading { noise, sin, smoothstep, vec2 }
import ../colors { color_of }
import ../layout
import ../mounds { Mound }
import ../world { World }
import ./agouti { Agouti }

pub fn agoutis(world: World) -> List<Agouti> {
  world.mounds.all.filter(mound => mound.height > 0).map(mound => keeper(mound, F32(world.time)))
}

// A keeper sits on its mound and faces the clearing. It nibbles now and then, and hops when a
// runner calls.
fn keeper(mound: Mound, time: F32) -> Agouti {
  door = layout.door(mound.hue)
  risen = smoothstep(0, 1, mound.height)
  nibbling = smoothstep(0.55, 0.7, noise(vec2(time * 0.35, F32(mound.hue))))
  Agouti {
    at: door - vec2(0, risen * 7.2 + sin(mound.bustle * pi) * mound.bustle * 3.5),
    scarf: color_of(F32(mound.hue)),
    size: 0.92,
    facing: if door.x > 0 { -1 } else { 1 },
    sitting: 1,
    nod: nibbling * (1 + sin(time * 17) * 0.15) + sin(time * 1.1 + door.x) * 0.2 - 0.2,
    opacity: smoothstep(0.1, 0.6, mound.height),
  }
}
