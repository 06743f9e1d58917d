// A flower, seen from above: a rosette of leaves, and two whorls of petals.
import gpu
import graphics { Fragment, RenderPass }
import math { tau }
import shading { Quad, Rgb, Rgba, Vec2, direction, fract, rgb, sin, smoothstep, vec2 }
import ../colors { color_of }
import ../garden { Flower }
import ./paint { Instant, Layers, disc, leaf, oval }

data Blossom { at: Vec2, color: Rgb, size: F32, petals: F32, turn: F32 }

fn Blossom.of(flower: Flower) -> Blossom {
  Blossom {
    at: flower.at,
    color: color_of(F32(flower.hue)) * (0.5 + flower.freshness() * 1.1),
    size: flower.bloom() * (0.75 + fract(flower.at.x) * 0.35 + flower.freshness() * 0.3) + 0.01,
    petals: F32(5 + flower.hue % 3),
    turn: flower.at.y + flower.bloom() * 1.5,
  }
}

// Turns a point into the first of `count` equal wedges, so one shape there is drawn in all of them.
fn folded(at: Vec2, count: F32, turn: F32) -> Vec2 {
  wedge = tau / count
  direction((fract((at.y.atan2(at.x) + turn) / wedge) - 0.5) * wedge) * at.length()
}

fn Blossom.color_at(self, pixel: Fragment, now: Instant) -> Rgba {
  rooted = (pixel.position_2d() - @at) / @size
  at = rooted - vec2(sin(now.time * 1.3 + @at.x * 0.04 + @at.y * 0.02) * 0.4, -0.6)
  outer = oval(folded(at, @petals, @turn), vec2(2.6, 0), vec2(2, 1.2))
  inner = oval(folded(at, @petals, @turn + tau / @petals / 2), vec2(1.4, 0), vec2(1.3, 0.7))

  var layers = Layers { pixel: now.pixel / @size }
  layers.shadow(rooted, vec2(0, 0.8), vec2(7, 7))
  layers.add(leaf(folded(rooted, 3, @at.x) - vec2(4, 0), 3.4, 1.3), rgb(0.02, 0.1, 0.06))
  layers.add(outer - 0.2, @color * 0.1)
  layers.add(outer, @color * (0.2 + smoothstep(1, 4.6, at.length()) * 0.55))
  layers.add(inner, @color * 0.95 + 0.03)
  layers.add(disc(at, Vec2.zero(), 0.75), rgb(1, 0.8, 0.35))
  layers.color
}

pub fn draw(edit pass: RenderPass, flowers: [Flower], now: Instant) {
  pass.draw_quads(
    gpu.Buffer.of(flowers.map(Blossom.of)),
    :premultiplied,
    blossom => Quad.square(blossom.at, 8 * blossom.size),
    (pixel, blossom) => blossom.color_at(pixel, now),
  )
}
