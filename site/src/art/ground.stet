// The floor of the clearing, and the moonlight that falls on it.
import gpu
import graphics { Fragment, RenderPass }
import shading { Quad, Rgb, Rgba, Vec2, direction, mix, noise, random, rgb, sin, smoothstep, vec2 }
import ../layout { ring_radius }
import ./paint { Instant, Layers }

// The moon is bright in the clearing, and comes through the canopy in drifting patches around it.
pub fn moonlight(at: Vec2, time: F32) -> Rgb {
  drift = vec2(0.05, 0.02) * time
  dapple = noise(at * 0.02 + drift) * 0.6 + noise(at.rotate(vec2(0.05, 0.03)) - drift * 2) * 0.4
  openness = smoothstep(230, 70, at.length())
  rgb(0.36, 0.52, 0.8) * (0.2 + openness * 0.42 + smoothstep(0.45, 0.8, dapple) * 0.4)
}

// Moss, with bare earth where the agoutis have worn a path around the ring.
fn soil(at: Vec2) -> Rgb {
  // Rotating by a short vector also scales, and the rotation hides the noise's grid.
  patches = noise(at.rotate(vec2(0.03, 0.02))) * 0.65 + noise(at.rotate(vec2(0.06, -0.11))) * 0.35
  grain = noise(at.rotate(vec2(0.5, 0.4))) * 0.5 + noise(at.rotate(vec2(1.3, -0.7))) * 0.5
  moss = rgb(0.018, 0.05, 0.046).mix(rgb(0.036, 0.085, 0.052), smoothstep(0.3, 0.75, patches))
  off_path = (at.length() - ring_radius - 2).abs() + (patches - 0.5) * 9 + grain * 3
  shade = mix(1, 0.35, smoothstep(125, 185, at.length()))
  moss.mix(rgb(0.042, 0.032, 0.03), smoothstep(13, 9, off_path)) * ((0.78 + grain * 0.44) * shade)
}

// Three blades of grass. `seed` runs from 0 to 1, and makes each tuft a little different.
pub data Tuft { at: Vec2, seed: F32 }

const tuft_radius: F32 = 4

pub fn tufts() -> List<Tuft> {
  everywhere = List.filled_by(5200, k => Tuft {
    at: direction(F32(k) * 2.4 + random(k)) * (F32(k).sqrt() * 4.2 + random(k + 9000) * 5),
    seed: random(k + 18000),
  })

  // Grass grows in clumps, and not on the path.
  everywhere.filter(tuft => {
    (tuft.at.length() - ring_radius - 2).abs() > 11 and noise(tuft.at * 0.045) > tuft.seed * 0.9
  })
}

fn Tuft.color_at(self, pixel: Fragment, now: Instant) -> Rgba {
  at = pixel.position_2d() - @at
  wind = sin(now.time * 1.3 + @at.x * 0.04 + @at.y * 0.02) * 0.6
  green = rgb(0.04, 0.11, 0.07).mix(rgb(0.13, 0.24, 0.1), smoothstep(2, -3, at.y))
  var layers = Layers { pixel: now.pixel }
  for k in 0..3 {
    side = F32(k) - 1
    tip = vec2(side * (1.2 + @seed) + wind, side.abs() - 1.2 - @seed * 2)
    layers.add(paint.limb(at, vec2(side * 0.5, 2), tip, 0.35, 0.02), green * (0.7 + @seed * 0.5))
  }

  layers.color
}

pub fn draw(edit pass: RenderPass, grass: gpu.Buffer<Tuft>, now: Instant) {
  pass.fill(pixel => soil(pixel.position_2d()))
  pass.draw_quads(
    grass,
    :premultiplied,
    tuft => Quad.square(tuft.at, tuft_radius),
    (pixel, tuft) => tuft.color_at(pixel, now),
  )
}
