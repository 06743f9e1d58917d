// Draws a frame, from the ground up.
import browser
import gpu
import graphics { Frame, RenderPass, Texture }
import shading { Camera2d, transparent, vec2 }
import ../intents { Intent }
import ../layout
import ../world { World }
import ./agouti
import ./arcs
import ./beams
import ./burrow
import ./cast
import ./film
import ./flower
import ./forest
import ./ground
import ./lamps { Lamp }
import ./lesson_lights
import ./lights
import ./nut
import ./paint { Instant }
import ./preview
import ./ripples
import ./wreath

// The things that never change, which stay on the GPU.
pub type Scenery {
  grass: gpu.Buffer<ground.Tuft>,
  wreath: gpu.Buffer<wreath.Leaf>,
  fronds: gpu.Buffer<forest.Frond>,
}

pub fn Scenery.new() -> Scenery {
  Scenery {
    grass: gpu.Buffer.of(ground.tufts()),
    wreath: gpu.Buffer.of(wreath.leaves()),
    fronds: gpu.Buffer.of(forest.fronds()),
  }
}

pub fn Scenery.draw(self, canvas: HTMLCanvasElement, world: World, intent: Intent) {
  var frame = Frame.new(canvas)
  camera = layout.camera(vec2(F32(max(canvas.client_width, 1)), F32(max(canvas.client_height, 1))))
  now = Instant { time: F32(world.time), pixel: camera.size.y / F32(frame.height) }
  light = gather_light(edit frame, world, camera, now)
  scene = frame.render_to_texture(frame.width, frame.height, transparent, (edit pass) => {
    pass.camera = camera
    ground.draw(edit pass, @grass, now)
    pass.fill_with_alpha(:multiply, pixel => pixel.sample(light, pixel.uv))
    forest.draw(edit pass, @fronds, light, now)
    flower.draw(edit pass, world.garden.flowers, now)
    @draw_ring(edit pass, world, intent, now)
    draw_inhabitants(edit pass, world, intent, now)
    ripples.draw(edit pass, world)
    beams.draw(edit pass, lesson_lights.mark(world, intent), now)
    lamps.draw_sparks(edit pass, forest.fireflies(now.time))
  })

  film.develop(frame, scene)
}

fn Scenery.draw_ring(self, edit pass: RenderPass, world: World, intent: Intent, now: Instant) {
  mounds = preview.mounds(world, intent)
  arcs.draw(edit pass, lights.ribbons(mounds, intent.arc(world.ring)), now)
  wreath.draw(edit pass, @wreath, now)
  beams.draw(edit pass, preview.threads(world, intent).map(lights.shortcut), now)
  beams.draw(edit pass, lights.runs(world), now)
  beams.draw(edit pass, lesson_lights.ways(world), now)
  burrow.draw(edit pass, mounds, now)
}

// Hoards lie behind the agoutis, and a nut that's on the move passes in front of them.
fn draw_inhabitants(edit pass: RenderPass, world: World, intent: Intent, now: Instant) {
  nuts = preview.nuts(world, intent)
  nut.draw(edit pass, nuts.filter((_, body) => body.stage is :hoarded), now)
  agouti.draw(edit pass, cast.agoutis(world), now)
  nut.draw(edit pass, nuts.filter((_, body) => body.stage is not :hoarded), now)
}

// All the light that falls on the ground. It's soft, so a small picture will do.
fn gather_light(edit frame: Frame, world: World, camera: Camera2d, now: Instant) -> Texture {
  frame.render_to_texture(frame.width / 4 + 1, frame.height / 4 + 1, transparent, (edit pass) => {
    pass.camera = camera
    pass.fill(pixel => ground.moonlight(pixel.position_2d(), now.time))
    lamps.draw_pools(
      edit pass,
      lights.doorways(world) + lights.loose_nuts(world) + lights.flowers(world),
    )
    beams.draw_pools(edit pass, lights.runs(world))
    lamps.draw_pools(edit pass, forest.fireflies(now.time).map(fly => Lamp { ..fly, radius: 26 }))
  })
}
