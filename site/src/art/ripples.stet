// Rings of light that spread from a burst or close in on a sought nut, and the bursts' sparks.
import gpu
import graphics { RenderPass }
import math { pi }
import shading { Quad, Rgb, Vec2, direction, exp, fract, random, rgb, sin, vec2 }
import ../bursts { Burst }
import ../colors { color_of }
import ../world { World }
import ./lamps { Lamp }

data Ripple { at: Vec2, radius: F32, color: Rgb }

const sparks_per_burst = 22

fn spread(burst: Burst) -> F32 { burst.radius * (1 - (1 - burst.age).powi(3)) }

fn ripple_of(burst: Burst) -> Ripple {
  Ripple {
    at: burst.at,
    radius: spread(burst),
    color: color_of(F32(burst.hue)) * (1 - burst.age).powi(3) * 2,
  }
}

// Earth is thrown up and falls back, and glitter floats away.
fn sparks_of(burst: Burst) -> List<Lamp> {
  List.filled_by(sparks_per_burst, k => {
    out = direction(F32(k) * 2.4 + burst.at.x) * (spread(burst) * (0.3 + random(k) * 0.7))
    (lift, color) = match burst.kind {
      :earth => (sin(burst.age * pi) * 16, rgb(0.5, 0.24, 0.08))
      :glitter => (burst.age * burst.age * 12, color_of(F32(burst.hue)) + 0.1)
    }

    at = burst.at + out - vec2(0, lift * random(k + 50))
    Lamp { at, radius: 1.8 + random(k + 100) * 2, color: color * (1 - burst.age) }
  })
}

fn beacons(world: World) -> List<Ripple> {
  closing = fract(F32(world.time) * 1.1)
  world.runners.filter_map(runner => {
    :search(nut) = runner.errand else return none
    body = try world.nuts.bodies.get(nut)
    if body.stage is :carried { return none }
    color = (color_of(F32(body.hue)) + 0.3) * (closing * 2)
    Ripple { at: body.at, radius: 3.5 + (1 - closing).powi(2) * 11, color }
  })
}

pub fn draw(edit pass: RenderPass, world: World) {
  pass.draw_quads(
    gpu.Buffer.of(world.bursts.map(ripple_of) + beacons(world)),
    :add,
    ripple => Quad.square(ripple.at, ripple.radius + 2),
    (pixel, ripple) => {
      off = (pixel.position_2d() - ripple.at).length() - ripple.radius
      ripple.color.with_alpha(exp(off * off * -3))
    },
  )

  lamps.draw_sparks(edit pass, world.bursts.flat_map(sparks_of))
}
