// Each keeper's arc, as a ribbon in the keeper's color that widens toward the burrow.
import gpu
import graphics { RenderPass }
import shading { Rgb, Rgba, Vec2, mix, smoothstep, vec2 }
import ../layout { ring_radius }
import ./paint { Instant, coverage }

// It ends at `end`, and reaches back by `size`, both in degrees. `emphasis` runs from 0 to 1.
pub data Ribbon { end: F32, size: F32, color: Rgb, emphasis: F32 = 0 }

// A ribbon is a strip of this many pieces, just inside the wreath.
const pieces = 48
const outer_radius = ring_radius - 5
const depth: F32 = 22

// `spot.x` runs from 0 to 1 along the ribbon, and `spot.y` is the distance in from its outer edge.
fn Ribbon.corner(self, spot: Vec2) -> Vec2 {
  layout.place(@end - @size * (1 - spot.x), outer_radius - spot.y)
}

fn Ribbon.color_at(self, spot: Vec2, now: Instant) -> Rgba {
  half_width = mix(0.1, 1.1, spot.x) * (1 + @emphasis * 0.6)
  line = coverage((spot.y - 2.4).abs() - half_width, now.pixel)
  wash = smoothstep(depth, 0, spot.y).powi(3) * smoothstep(0, 2, spot.y)
  strength = line * (0.55 + @emphasis) + wash * (spot.x * 0.09 + @emphasis * 0.3)
  @color.with_alpha(strength * smoothstep(0, 3, @size))
}

pub fn draw(edit pass: RenderPass, ribbons: [Ribbon], now: Instant) {
  (items, camera) = (gpu.Buffer.of(ribbons), pass.camera)
  pass.draw(
    :triangle_strip,
    pieces * 2 + 2,
    ribbons.size,
    :add,
    (corner, k) => {
      spot = vec2(F32(corner / 2) / F32(pieces), F32(corner % 2) * depth)
      (camera.project(items.items()[k].corner(spot)), spot)
    },
    (_, spot, k) => items.items()[k].color_at(spot, now),
  )
}
