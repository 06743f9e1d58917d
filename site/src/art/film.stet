// The last touches to a frame: a glow around whatever is bright, and a curve like a film's.
import graphics { Fragment, Frame, Texture }
import shading { Rgb, Vec2, black, exp, smoothstep, transparent, vec2 }

// The glow is worked out at this height, so that it looks the same on any screen.
const glow_height = 220

pub fn develop(take frame: Frame, scene: Texture) {
  width = (glow_height * frame.width / frame.height).clamp(1, 1024)
  texel = vec2(1 / F32(width), 1 / F32(glow_height))
  bright = frame.render_to_texture(width, glow_height, transparent, (edit pass) => {
    pass.fill(pixel => highlights(scene, pixel.uv, texel))
  })

  smeared = frame.render_to_texture(width, glow_height, transparent, (edit pass) => {
    pass.fill(pixel => blur(bright, pixel.uv, vec2(texel.x, 0)))
  })

  glow = frame.render_to_texture(width, glow_height, transparent, (edit pass) => {
    pass.fill(pixel => blur(smeared, pixel.uv, vec2(0, texel.y)))
  })

  frame.render_to_screen(black, (edit pass) => pass.fill(pixel => exposed(pixel, scene, glow)))
}

// Four samples keep a thin line from flickering as it crosses the glow's larger pixels.
fn highlights(scene: Texture, uv: Vec2, texel: Vec2) -> Rgb {
  var sum = black
  for k in 0..4 {
    color = scene.sample(uv + (vec2(F32(k % 2), F32(k / 2)) - 0.5) * texel * 0.5).rgb()
    sum += color * smoothstep(0.5, 2.5, color.r + color.g + color.b)
  }

  sum / 4
}

fn blur(picture: Texture, uv: Vec2, step: Vec2) -> Rgb {
  var sum = black
  for k in 0..13 {
    offset = F32(k) - 6
    sum += picture.sample(uv + step * offset).rgb() * exp(offset * offset * -0.08)
  }

  sum / 6.2
}

fn exposed(pixel: Fragment, scene: Texture, glow: Texture) -> Rgb {
  light = scene.sample(pixel.uv).rgb() + glow.sample(pixel.uv).rgb() * 0.55
  light.map(amount => 1 - exp(amount * -1.5))
}
