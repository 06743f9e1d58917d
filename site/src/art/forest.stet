// The ferns and broad leaves that crowd around the clearing, and the fireflies among them.
import gpu
import graphics { Fragment, RenderPass, Texture }
import math { pi, tau }
import shading {
  Quad, Rgb, Rgba, Vec2, black, direction, fract, mix, noise, random, rgb, saturate, sin,
  smoothstep, vec2,
}
import ./lamps { Lamp }
import ./paint { Instant, Layers }

// `curl` bends the tip to one side, and runs from -1 to 1.
pub data Frond { root: Vec2, angle: F32, length: F32, curl: F32, color: Rgb, is_fern: Bool }

const fronds_per_plant = 9

// Turning by this much each time spreads things evenly around a point.
const golden_angle: F32 = 2.39996

// The plants stand on a spiral, and those farther from the ring are larger and darker.
pub fn fronds() -> List<Frond> {
  List.filled_by(170 * fronds_per_plant, k => {
    plant = k / fronds_per_plant
    distance = (F32(plant) * 820 + 166 * 166).sqrt()
    depth = smoothstep(165, 290, distance)
    green = rgb(0.035, 0.3, 0.25).mix(rgb(0.16, 0.38, 0.1), random(plant + 300))
    is_fern = random(plant + 600) < 0.6
    Frond {
      root: direction(F32(plant) * golden_angle) * distance,
      angle: F32(k) * golden_angle + random(k) * 0.4,
      length: mix(32, 62, depth) * (1 - F32(k % fronds_per_plant) * 0.045),
      curl: random(k + 5000) * 2 - 1,
      color: green * (mix(1, 0.3, depth) * (0.6 + F32(k % fronds_per_plant) * 0.07)),
      is_fern,
    }
  })
}

fn Frond.quad(self, now: Instant) -> Quad {
  sway = sin(now.time * 0.7 + @root.x * 0.02 + @curl * 2) * 0.035
  across = direction(@angle + sway) * (@length * 0.55)
  Quad { center: @root + across, across, down: across.perpendicular() * 0.62 }
}

// `along` runs from 0 to 1 up the midrib, and `off` is the distance from it, in the same units.
fn fern_edge(along: F32, off: F32) -> F32 {
  width = sin(saturate(along).pow(0.7) * pi) * 0.2
  leaflet = (fract((along - off * 0.6) * 13) - 0.5).abs() / 13
  tapered = leaflet - 0.034 * (1 - (off / max(width, 0.001)).powi(3))
  max(min(tapered, off - 0.005), max(off - width, along - 1))
}

fn broad_edge(along: F32, off: F32) -> F32 {
  blade = off - sin(saturate(along * 1.18 - 0.18).pow(0.85) * pi) * 0.19
  max(blade - 0.007, along - 1)
}

fn Frond.color_at(self, pixel: Fragment, light: Rgb, now: Instant) -> Rgba {
  along = pixel.uv.x * 1.1
  across = (pixel.uv.y - 0.5) * 0.68 - @curl * (along * along - along * 0.3) * 0.16
  off = across.abs()
  edge = if @is_fern { fern_edge(along, off) } else { broad_edge(along, off) }
  veins = smoothstep(0.12, 0, (fract((along - off * 1.1) * 9) - 0.5).abs()) * 0.25
  midrib = smoothstep(0.012, 0.002, off) * 0.6
  fold: F32 = if across * @curl > 0 { 1 } else { 0.68 }
  color = @color * light * ((0.25 + along) * (fold + veins + midrib))

  var layers = Layers { pixel: now.pixel / @length }
  layers.add(-1, black, smoothstep(0.07, -0.08, broad_edge(along, off)) * 0.7 * saturate(along * 5))
  layers.add(edge, color)
  layers.color
}

pub fn draw(edit pass: RenderPass, fronds: gpu.Buffer<Frond>, light: Texture, now: Instant) {
  screen = pass.camera
  pass.draw_quads(
    fronds,
    :premultiplied,
    frond => frond.quad(now),
    (pixel, frond) => {
      uv = (pixel.position_2d() - screen.top_left) / screen.size
      frond.color_at(pixel, light.sample(uv).rgb(), now)
    },
  )
}

// Fireflies have no state, since the time alone says where each one is and how brightly it shines.
pub fn fireflies(time: F32) -> List<Lamp> {
  List.filled_by(60, k => {
    home = direction(F32(k) * golden_angle) * (150 + random(k) * 140)
    wander = vec2(noise(vec2(time * 0.12, F32(k))), noise(vec2(time * 0.12, F32(k + 99)))) - 0.5
    blink = smoothstep(0.2, 1, sin(time * (0.5 + random(k + 70) * 0.5) + random(k + 140) * tau))
    Lamp { at: home + wander * 70, radius: 4, color: rgb(1, 0.9, 0.25) * blink }
  })
}
