// The color wheel, laid out as a wreath of leaves that point clockwise, the way that nuts travel.
import gpu
import graphics { Fragment, RenderPass }
import math { tau }
import shading { Quad, Rgba, sin, smoothstep, vec2 }
import ../colors { color_of }
import ../layout { ring_radius }
import ./paint { Instant, Layers }

// `side` is 1 for the outer row of leaves, and -1 for the inner.
pub data Leaf { degrees: F32, side: F32 }

const leaf_size = vec2(8.4, 4)

pub fn leaves() -> List<Leaf> {
  List.filled_by(240, k => Leaf { degrees: F32(k) * 1.5, side: F32(k % 2 * 2 - 1) })
}

fn Leaf.quad(self, now: Instant) -> Quad {
  splay = @side * (0.55 + sin(now.time * 1.1 - @degrees * tau / 60) * 0.07)
  center = layout.place(@degrees, ring_radius + @side * 1.9)
  Quad.rectangle(center, leaf_size, @degrees / 360 * tau + splay)
}

fn Leaf.color_at(self, pixel: Fragment, now: Instant) -> Rgba {
  at = (pixel.uv - 0.5) * leaf_size
  edge = paint.leaf(at, 3.7, 1.35)
  shimmer = 0.85 + 0.15 * sin(now.time * 1.1 - @degrees * tau / 60)
  color = color_of(@degrees) * shimmer * (0.2 + smoothstep(-4, 3, at.x) * 0.5)
  var layers = Layers { pixel: now.pixel }
  layers.add(edge - 0.3, color * 0.12)
  layers.add(edge, color)
  layers.add(max(edge, at.y * @side), color * 0.7)
  layers.color
}

pub fn draw(edit pass: RenderPass, wreath: gpu.Buffer<Leaf>, now: Instant) {
  pass.draw_quads(
    wreath,
    :premultiplied,
    leaf => leaf.quad(now),
    (pixel, leaf) => leaf.color_at(pixel, now),
  )
}
