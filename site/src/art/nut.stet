// A nut: a glossy shell in its own color, with a pale band and a woody cap.
import gpu
import graphics { Fragment, RenderPass }
import shading { Quad, Rgb, Rgba, Vec2, direction, random, rgb, sin, smoothstep, vec2, white }
import ../colors { color_of }
import ../nuts { Body }
import ../ring { NutId }
import ./paint { Instant, Layers, blend, disc, limb, oval }

data Shell { at: Vec2, height: F32, tilt: F32, color: Rgb, shine: F32 }

fn Shell.of(id: NutId, body: Body) -> Shell {
  Shell {
    at: body.at,
    height: body.height,
    tilt: random(id) * 1.6 - 0.8 + body.height * 0.15,
    color: color_of(F32(body.hue)),
    shine: body.shine,
  }
}

// The quad is tall enough to hold the nut's shadow too.
fn Shell.quad(self) -> Quad {
  Quad.rectangle(@at - vec2(0, @height / 2), vec2(10, 10 + @height), 0)
}

fn Shell.color_at(self, pixel: Fragment, now: Instant) -> Rgba {
  scale = 1.12 + @shine * 0.18
  upright = (pixel.position_2d() - @at + vec2(0, @height)) / scale
  at = upright.rotate(direction(@tilt))
  shell = blend(disc(at, vec2(0, 0.1), 1.85), disc(at, vec2(0, 2.1), 0.2), 1.1)
  stalk = limb(at, vec2(0, -1.5), vec2(0.3, -2.7), 0.3, 0.22)
  cap = min(oval(at, vec2(0, -1.4), vec2(1.7, 0.8)), stalk)
  band = (at.y - 0.6 + sin(at.x * 4) * 0.14).abs() - 0.16
  moonlit = 0.36 + smoothstep(3.4, 0, (upright + 0.7).length()) * 0.85 + @shine * 0.7

  var layers = Layers { pixel: now.pixel / scale }
  layers.shadow(pixel.position_2d(), @at + vec2(0.2, 1.4), vec2(3.6, 2.4))
  layers.add(min(shell, cap) - 0.3, rgb(0.01, 0.006, 0.006))
  layers.add(shell, @color * moonlit)
  layers.add(max(shell, band), white * moonlit, 0.3)
  layers.add(cap, rgb(0.2, 0.095, 0.04).mix(@color * 0.3, 0.25) * moonlit)
  layers.color
}

pub fn draw(edit pass: RenderPass, bodies: Map<NutId, Body>, now: Instant) {
  shells = bodies.map(Shell.of).sorted_by(shell => shell.at.y)
  pass.draw_quads(
    gpu.Buffer.of(shells),
    :premultiplied,
    shell => shell.quad(),
    (pixel, shell) => shell.color_at(pixel, now),
  )
}
