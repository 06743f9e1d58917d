// Which agoutis are in the picture, and how each is posed.
import math { pi }
import shading { noise, sin, smoothstep, vec2, white }
import ../colors { color_of }
import ../layout
import ../mounds { Mound }
import ../runner { Runner }
import ../world { World }
import ./agouti { Agouti }

pub fn agoutis(world: World) -> List<Agouti> {
  keepers = world.mounds.all.map(mound => {
    if mound.is_open { keeper(mound, F32(world.time)) } else { retiree(mound) }
  })

  var cast = keepers.filter(agouti => agouti.opacity > 0) + world.runners.map(running)
  if world.lesson?.run is some(run) { cast.push(running(run.runner)) }
  cast
}

// A keeper sits on its mound and faces the clearing. It nibbles now and then, and hops when a
// runner calls.
pub fn keeper(mound: Mound, time: F32) -> Agouti {
  door = layout.door(mound.hue)
  risen = smoothstep(0, 1, mound.height)
  nibbling = smoothstep(0.55, 0.7, noise(vec2(time * 0.35, F32(mound.hue))))
  Agouti {
    at: door - vec2(0, risen * 7.2 + sin(mound.bustle * pi) * mound.bustle * 3.5),
    scarf: color_of(F32(mound.hue)),
    size: 0.92,
    facing: if door.x > 0 { -1 } else { 1 },
    sitting: 1,
    nod: nibbling * (1 + sin(time * 17) * 0.15) + sin(time * 1.1 + door.x) * 0.2 - 0.2,
    opacity: smoothstep(0.1, 0.6, mound.height),
  }
}

// A retired keeper steps down, and trots off into the forest.
fn retiree(mound: Mound) -> Agouti {
  time = mound.seconds_retired
  pace = smoothstep(0.2, 0.7, time)
  distance = time * pace * 22
  away = layout.place(F32(mound.hue), 1)
  Agouti {
    at: layout.door(mound.hue) + away * distance - vec2(0, smoothstep(0, 1, mound.height) * 7.2),
    scarf: color_of(F32(mound.hue)),
    size: 0.92,
    facing: if away.x < 0 { -1 } else { 1 },
    tilt: away.y * pace * 0.7,
    stride: distance * 0.5,
    pace: pace * 0.7,
    sitting: 1 - pace,
    opacity: smoothstep(3.6, 2.4, time),
  }
}

// A runner wears the color that it's looking for, except that scouts wear white. It sits up in
// surprise at a ruin.
fn running(runner: Runner) -> Agouti {
  is_puzzled = runner.leg is :retreat(_, _) and runner.pause > 0
  Agouti {
    at: runner.feet(),
    scarf: if runner.errand is :scout(_, _) { white } else { color_of(F32(runner.target)) },
    size: if runner.errand is :scout(_, _) { 0.8 } else { 1 },
    facing: runner.facing(),
    tilt: runner.tilt(),
    stride: runner.stride,
    pace: runner.pace,
    sitting: if is_puzzled { (1 - runner.pace) * smoothstep(0, 0.15, runner.pause) } else { 0 },
    opacity: runner.presence,
  }
}
