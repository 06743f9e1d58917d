// What each hue looks like.
import math { tau }
import shading { Rgb, black, cos, direction, rgb }

// The wheel is laid out in Oklab, where equal steps look equally different. It's turned by this
// many degrees, so that red is at the top.
pub const oklab_turn = 22

// Yellows are made lighter, since a dark yellow looks like mud.
pub fn color_of(degrees: F32) -> Rgb {
  angle = (degrees + oklab_turn) / 360 * tau
  lightness = 0.75 + 0.115 * cos(angle - 1.95)
  tint = direction(angle) * 0.185
  long = (lightness + 0.39634 * tint.x + 0.2158 * tint.y).powi(3)
  medium = (lightness - 0.10556 * tint.x - 0.06385 * tint.y).powi(3)
  short = (lightness - 0.08948 * tint.x - 1.29149 * tint.y).powi(3)
  rgb(
    4.07674 * long - 3.30771 * medium + 0.23097 * short,
    -1.26844 * long + 2.60976 * medium - 0.34132 * short,
    -0.0042 * long - 0.70342 * medium + 1.70761 * short,
  ).max(black)
}
