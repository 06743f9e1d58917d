// Pools of colored light on the ground.
import gpu
import graphics { RenderPass }
import shading { Quad, Rgb, Vec2, smoothstep }

pub data Lamp { at: Vec2, radius: F32, color: Rgb }

pub fn draw(edit pass: RenderPass, lamps: [Lamp]) {
  pass.draw_quads(
    gpu.Buffer.of(lamps),
    :add,
    lamp => Quad.square(lamp.at, lamp.radius),
    (pixel, lamp) => lamp.color.with_alpha(smoothstep(0.5, 0, (pixel.uv - 0.5).length()).powi(2)),
  )
}
