// Colored lights.
import gpu
import graphics { RenderPass }
import shading { Quad, Rgb, Vec2, exp, smoothstep }

pub data Lamp { at: Vec2, radius: F32, color: Rgb }

// The pools of light that lamps cast on the ground.
pub fn draw_pools(edit pass: RenderPass, lamps: [Lamp]) {
  pass.draw_quads(
    gpu.Buffer.of(lamps),
    :add,
    lamp => Quad.square(lamp.at, lamp.radius),
    (pixel, lamp) => lamp.color.with_alpha(smoothstep(0.5, 0, (pixel.uv - 0.5).length()).powi(2)),
  )
}

// The lamps themselves, seen as sparks in the air. Each has a hot core, and a halo that reaches out
// to its radius.
pub fn draw_sparks(edit pass: RenderPass, sparks: [Lamp]) {
  pass.draw_quads(
    gpu.Buffer.of(sparks),
    :add,
    spark => Quad.square(spark.at, spark.radius),
    (pixel, spark) => {
      out = (pixel.uv - 0.5).length() * 2
      (spark.color * (exp(out * out * -40) * 3 + smoothstep(1, 0, out).powi(2) * 0.25)).opaque()
    },
  )
}
