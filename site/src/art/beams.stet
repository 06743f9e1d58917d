// Straight lines of light.
import gpu
import graphics { Fragment, RenderPass }
import shading { Quad, Rgb, Rgba, Vec2, exp, fract, mix, saturate, smoothstep }
import ./paint { Instant, coverage }

// Its strength goes from `at_start` to `at_end`. A bead of light runs along it, to show its
// direction. `fray` runs from 0 for a whole line to 1 for loose dashes.
pub data Beam {
  from: Vec2,
  to: Vec2,
  color: Rgb,
  radius: F32,
  at_start: F32 = 1,
  at_end: F32 = 1,
  fray: F32 = 0,
  bead: F32 = 0,
}

const halo_in_radii: F32 = 9
const pool_radius: F32 = 22

// How far along the beam the nearest point is, and how far away.
fn Beam.measure(self, at: Vec2) -> (F32, F32) {
  along = saturate((at - @from).dot(@to - @from) / (@to - @from).length_squared())
  (along, (at - @from.mix(@to, along)).length())
}

fn Beam.color_at(self, pixel: Fragment, now: Instant) -> Rgba {
  (along, off) = @measure(pixel.position_2d())
  length = (@to - @from).length()
  dash = (fract(along * length / 6 - now.time * 0.8) - 0.5).abs() * 2
  behind_bead = fract(now.time * 0.17 + length * 0.37 + @from.x - along) * length
  strength = mix(@at_start, @at_end, along) + exp(behind_bead * -0.16) * @bead
  core = coverage(off - @radius, now.pixel) * smoothstep(@fray - 0.1, @fray, dash)
  halo = smoothstep(@radius * halo_in_radii, 0, off).powi(3) * 0.16 * (1 - @fray)
  (@color * ((core + halo) * strength)).opaque()
}

fn buffer_of(beams: [Beam]) -> gpu.Buffer<Beam> {
  gpu.Buffer.of(beams.filter(beam => (beam.to - beam.from).length() > 0.1))
}

pub fn draw(edit pass: RenderPass, beams: [Beam], now: Instant) {
  pass.draw_quads(
    buffer_of(beams),
    :add,
    beam => Quad.stroke(beam.from, beam.to, beam.radius * halo_in_radii + now.pixel),
    (pixel, beam) => beam.color_at(pixel, now),
  )
}

// The light that beams cast on the grass beneath them.
pub fn draw_pools(edit pass: RenderPass, beams: [Beam]) {
  pass.draw_quads(
    buffer_of(beams),
    :add,
    beam => Quad.stroke(beam.from, beam.to, pool_radius),
    (pixel, beam) => {
      (_, off) = beam.measure(pixel.position_2d())
      beam.color.with_alpha(smoothstep(pool_radius, 0, off).powi(2) * 0.5)
    },
  )
}
