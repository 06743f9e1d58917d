// Where things are in the clearing. The middle of the ring is (0, 0), and y runs down.
import math { tau }
import shading { Camera2d, Vec2, direction, modulo, vec2 }
import ./wheel { Hue }

pub const ring_radius: F32 = 100

// The window always shows this far from the middle, in every direction.
const reach_of_view: F32 = 148

// The hoards end this far from the middle.
const reach_of_hoards: F32 = 142

// A wide window has its panels beside the ring, and any other has them above and below it. The
// ring shrinks to leave the controls at least 200 or 124 CSS pixels of `window`.
pub fn camera(window: Vec2) -> Camera2d {
  half = window / 2
  (roomy, clear) = if window.x / window.y >= 1.5 {
    (half.y / reach_of_view, (half.x - 200) / reach_of_hoards)
  } else {
    (min(half.x / reach_of_view, half.y / 190), (half.y - 124) / reach_of_hoards)
  }

  pixels_per_unit = clear.clamp(roomy / 4, roomy)
  Camera2d { top_left: half / -pixels_per_unit, size: window / pixels_per_unit }
}

// How many pixels there are between the top of the window and the hoards.
pub fn headroom(window: Vec2) -> F32 { window.y * (0.5 - reach_of_hoards / camera(window).size.y) }

// The point that's this many degrees clockwise from the top, and this far from the middle.
pub fn place(degrees: F32, radius: F32) -> Vec2 { direction((degrees / 360 - 0.25) * tau) * radius }

// The door of the burrow that has this hue.
pub fn door(hue: Hue) -> Vec2 { place(F32(hue), ring_radius) }

pub fn degrees_at(point: Vec2) -> F32 { modulo(point.x.atan2(-point.y) / tau * 360, 360) }

pub fn hue_at(point: Vec2) -> Hue { degrees_at(point).round().to_int_clamped(0, 360) % 360 }

// The turn from one angle to another by the shorter way, which is positive if it's clockwise.
pub fn shortest_turn(from: F32, to: F32) -> F32 { modulo(to - from + 180, 360) - 180 }

expect shortest_turn(350, 10).round() == 20 and shortest_turn(10, 350).round() == -20
expect (door(0) - vec2(0, -100)).length() < 0.01 and (door(90) - vec2(100, 0)).length() < 0.01

test "a door is at its own hue" (hue: Hue) { expect hue_at(door(hue)) == hue }
