// A burrow: a mossy mound, with a doorway that's lit in its keeper's color.
import gpu
import graphics { Fragment, RenderPass }
import shading { Quad, Rgb, Rgba, Vec2, black, mix, noise, rgb, sin, smoothstep, vec2 }
import ../colors { color_of }
import ../layout
import ../mounds { Mound }
import ./paint { Instant, Layers, disc, oval }

data Burrow { door: Vec2, color: Rgb, height: F32, presence: F32, bustle: F32 }

fn Burrow.of(mound: Mound) -> Burrow {
  Burrow {
    door: layout.door(mound.hue),
    color: color_of(F32(mound.hue)),
    height: smoothstep(0, 1, mound.height),
    presence: mound.presence,
    bustle: mound.bustle,
  }
}

// The mound stands on a line this far below the middle of its door.
const floor: F32 = 3.4

fn Burrow.color_at(self, pixel: Fragment, now: Instant) -> Rgba {
  at = pixel.position_2d() - @door
  var layers = Layers { pixel: now.pixel }
  layers.shadow(at, vec2(0, floor), vec2(13, 5))
  @add_mound(edit layers, at)
  @add_doorway(edit layers, at, now)
  @add_stones(edit layers, at)
  layers.color * @presence
}

fn Burrow.add_mound(self, edit layers: Layers, at: Vec2) {
  tall = mix(4, 11.5, @height)
  clods = noise((at + @door) * 0.7)
  dome = max(oval(at, vec2(0, floor), vec2(10, tall)), at.y - floor - 2.2 + at.x * at.x * 0.016)
    + (clods - 0.5) * mix(1.8, 0.5, @height)
  moonlit = smoothstep(9, -9, at.y + at.x * 0.45) * 0.9 + clods * 0.3 + 0.15
  earth = rgb(0.07, 0.065, 0.075).mix(rgb(0.19, 0.1, 0.055), @height)
  layers.add(dome - 0.45, rgb(0.012, 0.008, 0.008))
  layers.add(dome, earth * moonlit)

  fringe = at.y + 3.6 - at.x * at.x * 0.035 + sin(at.x * 1.7 + @door.x) * 0.55
  layers.add(max(dome, fringe - 0.6), earth * 0.3, @height)
  layers.add(max(dome - 0.2, fringe), rgb(0.06, 0.17, 0.07) * moonlit, @height)
}

fn Burrow.add_doorway(self, edit layers: Layers, at: Vec2, now: Instant) {
  size = vec2(3.7, 6.2) * mix(0.3, 1, @height)
  arch = max(oval(at, vec2(0, floor + 0.6), size), at.y - floor - 1.4)
  flicker = 1 + sin(now.time * 2.3 + @door.y) * 0.1 + @bustle * 2
  lamplight =
    (@color * 1.6 + 0.03) * (smoothstep(7, 0, (at - vec2(0, floor + 1)).length()) * flicker)
  layers.add(arch - 0.6, rgb(0.015, 0.008, 0.006))
  layers.add(arch, black.mix(lamplight, @height))
}

// Stones frame the doorway, and tumble across it when the burrow retires.
fn Burrow.add_stones(self, edit layers: Layers, at: Vec2) {
  for k in 0..7 {
    angle = F32(k) * 0.5 - 1.5
    standing = vec2(sin(angle) * 4.9, floor + 0.6 - angle.cos() * 7.2)
    fallen = vec2(F32(k) * 1.7 - 5.1, floor + sin(F32(k) * 2.3 + @door.x) * 1.4 - 0.6)
    center = fallen.mix(standing, @height)
    stone = rgb(0.17, 0.18, 0.22).mix(@color * 0.4 + 0.1, @height * 0.7)
    layers.add(disc(at, center, 1.45), rgb(0.015, 0.01, 0.01))
    layers.add(disc(at, center, 1.15), stone * (0.8 - (at.y - center.y) * 0.3))
  }
}

pub fn draw(edit pass: RenderPass, mounds: [Mound], now: Instant) {
  // Ruins lie under everything, and nearer mounds stand in front of farther ones.
  burrows = mounds.map(Burrow.of).sorted_by(burrow => (burrow.height > 0, burrow.door.y))
  pass.draw_quads(
    gpu.Buffer.of(burrows),
    :premultiplied,
    burrow => Quad.square(burrow.door, 14),
    (pixel, burrow) => burrow.color_at(pixel, now),
  )
}
