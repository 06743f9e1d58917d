// An agouti: a big golden rump, thin legs, a blunt nose and no tail. It's drawn facing right, with
// its feet at the origin.
import gpu
import graphics { RenderPass }
import shading { Quad, Rgb, Rgba, Vec2, direction, noise, rgb, sin, smoothstep, vec2, white }
import ./paint { Instant, Layers, blend, disc, limb, oval }

// `facing` is 1 for right and -1 for left, and `tilt` lowers the nose, in radians. `stride` is the
// angle that the legs have reached in their cycle. `sitting`, `pace` and `opacity` run from 0 to 1.
pub data Agouti {
  at: Vec2,
  scarf: Rgb,
  size: F32 = 1,
  facing: F32 = 1,
  tilt: F32 = 0,
  stride: F32 = 0,
  pace: F32 = 0,
  sitting: F32 = 0,
  nod: F32 = 0,
  opacity: F32 = 1,
}

data Pose { rump: Vec2, chest: Vec2, head: Vec2, gaze: Vec2, front_paw: Vec2, hind_paw: Vec2 }

const outline = rgb(0.014, 0.007, 0.005)
const dark_fur = rgb(0.1, 0.045, 0.02)

// An agouti bounds, reaching out with its front legs as its hind ones push off.
fn Agouti.pose(self) -> Pose {
  stretch = sin(@stride) * @pace
  lift = direction(@stride).x * @pace
  Pose {
    rump: vec2(-2.8 - stretch * 0.5, -5.6 - lift * 0.7).mix(vec2(-1.2, -3.6), @sitting),
    chest: vec2(2 + stretch * 0.5, -5 + lift * 0.3).mix(vec2(0.9, -7.2), @sitting),
    head: vec2(5.2 + stretch * 0.6, -6.6).mix(vec2(2, -10.8 + @nod * 0.6), @sitting),
    gaze: direction(0.25 + @nod * 0.5),
    front_paw: vec2(3 + stretch * 3.2, -0.4 - max(lift, 0) * 1.6).mix(vec2(4.2, -6.8), @sitting),
    hind_paw: vec2(-3.4 - stretch * 3.6, -0.4 - max(-lift, 0) * 1.4).mix(vec2(2.6, -0.3), @sitting),
  }
}

fn Pose.to_body(self, at: Vec2) -> F32 {
  trunk = blend(oval(at, @rump, vec2(4.1, 3.6)), limb(at, @rump, @chest, 2.6, 2.3), 1.5)
  head = limb(at, @head, @head + @gaze * 3, 2.05, 1.15)
  blend(blend(trunk, limb(at, @chest, @head, 1.9, 1.6), 0.8), head, 0.5)
}

fn Pose.to_legs(self, at: Vec2) -> F32 {
  hock = @rump.mix(@hind_paw, 0.65) + vec2(-1.3, 0.4)
  elbow = @chest.mix(@front_paw, 0.5) + vec2(-0.2, 0.6)
  hind = min(limb(at, @rump, hock, 1.8, 0.55), limb(at, hock, @hind_paw, 0.55, 0.42))
  min(hind, min(limb(at, @chest, elbow, 1, 0.5), limb(at, elbow, @front_paw, 0.5, 0.4)))
}

// The coat is grizzled, and turns orange over the rump and pale down the belly.
fn Pose.fur(self, at: Vec2, depth: F32) -> Rgb {
  coat = rgb(0.3, 0.15, 0.05).mix(rgb(0.62, 0.2, 0.03), smoothstep(5.5, 1, (at - @rump).length()))
  belly = smoothstep(3, 0.8, (at - @chest - vec2(1.3, 1.5)).length())
  moonlit = smoothstep(0, 0.9, @to_body(at + vec2(-0.3, -1)) - depth) * smoothstep(-2.2, 0, depth)
  grizzle = noise((at - @rump) * vec2(1.1, 3.2))
  coat.mix(rgb(0.62, 0.42, 0.18), belly) * (0.55 + grizzle * 0.35 + moonlit * 0.75)
}

fn Pose.add_face(self, edit layers: Layers, at: Vec2) {
  (ear, eye) = (@head + vec2(-1.2, -1.8).rotate(@gaze), @head + vec2(0.7, -0.55).rotate(@gaze))
  layers.add(disc(at, ear, 1.25), outline)
  layers.add(disc(at, ear, 0.98), rgb(0.36, 0.17, 0.07))
  layers.add(disc(at, ear + vec2(0.15, 0.1), 0.6), rgb(0.7, 0.26, 0.2))
  layers.add(disc(at, eye, 0.85), rgb(0.65, 0.42, 0.2), 0.7)
  layers.add(disc(at, eye, 0.62), outline)
  layers.add(disc(at, eye - 0.2, 0.2), white)
  layers.add(disc(at, @head + vec2(3.85, -0.3).rotate(@gaze), 0.5), rgb(0.05, 0.015, 0.015))
}

fn Agouti.add_scarf(self, edit layers: Layers, at: Vec2, pose: Pose, now: Instant) {
  neck = pose.chest.mix(pose.head, 0.42)
  across = (pose.head - pose.chest).normalize_or_zero().perpendicular() * 1.9
  knot = neck - across
  flutter = sin(now.time * 3 + @stride * 1.5 + @at.x) * 0.6
  tail = limb(at, knot, knot + vec2(-3.2, flutter + 1.2 - @pace * 2.4), 0.45, 0.8)
  scarf = min(limb(at, knot, neck + across, 0.7, 0.75), tail)
  layers.add(scarf - 0.25, outline)
  layers.add(scarf, @scarf * 1.1)
}

fn Agouti.color_at(self, point: Vec2, now: Instant) -> Rgba {
  offset = (point - @at) / @size
  at = (offset * vec2(@facing, 1)).rotate(direction(-@tilt))
  pose = @pose()
  (body, legs) = (pose.to_body(at), pose.to_legs(at))
  var layers = Layers { pixel: now.pixel / @size }
  layers.shadow(at, Vec2.zero(), vec2(8 - @sitting * 3, 2))
  layers.add(pose.to_legs(at + vec2(1.1, 0.2)) - 0.1, dark_fur * 0.5)
  layers.add(min(body, legs) - 0.38, outline)
  layers.add(legs, dark_fur * 1.7)
  layers.add(body, pose.fur(at, body))
  @add_scarf(edit layers, at, pose, now)
  pose.add_face(edit layers, at)
  layers.color * @opacity
}

// Whether it hides what's behind it at this point. Its shadow doesn't.
pub fn Agouti.covers(self, point: Vec2, time: F32) -> Bool {
  @color_at(point, Instant { time, pixel: 0.01 }).a > 0.9
}

pub fn draw(edit pass: RenderPass, agoutis: [Agouti], now: Instant) {
  pass.draw_quads(
    gpu.Buffer.of(agoutis.sorted_by(agouti => agouti.at.y)),
    :premultiplied,
    agouti => Quad.square(agouti.at - vec2(0, 4.5 * agouti.size), 12.5 * agouti.size),
    (pixel, agouti) => agouti.color_at(pixel.position_2d(), now),
  )
}
