// Shapes are cut out of flat quads by their distance from each pixel, which is negative inside.
import shading { Rgb, Rgba, Vec2, black, mix, saturate, smoothstep, transparent }

// What every shader needs to know about this frame. `pixel` is one pixel's width in the clearing.
pub data Instant { time: F32, pixel: F32 }

// A picture that's built up from back to front. Its color is premultiplied.
pub data Layers { color: Rgba = transparent, pixel: F32 }

pub fn Layers.add(edit self, distance: F32, color: Rgb, opacity: F32 = 1) {
  @color = @color.mix(color.opaque(), coverage(distance, @pixel) * opacity)
}

pub fn Layers.shadow(edit self, at: Vec2, center: Vec2, radii: Vec2) {
  @color = @color.mix(black.opaque(), smoothstep(1, 0.4, ((at - center) / radii).length()) * 0.65)
}

// How much of a pixel is inside a shape.
pub fn coverage(distance: F32, pixel: F32) -> F32 { saturate(0.5 - distance / pixel) }

pub fn disc(at: Vec2, center: Vec2, radius: F32) -> F32 { (at - center).length() - radius }

// This is only exact for a circle, but it's near enough to smooth an edge.
pub fn oval(at: Vec2, center: Vec2, radii: Vec2) -> F32 {
  (((at - center) / radii).length() - 1) * min(radii.x, radii.y)
}

// A stroke with round ends, whose radius changes evenly along it.
pub fn limb(at: Vec2, from: Vec2, to: Vec2, from_radius: F32, to_radius: F32) -> F32 {
  along = saturate((at - from).dot(to - from) / (to - from).length_squared())
  (at - from.mix(to, along)).length() - mix(from_radius, to_radius, along)
}

// A pointed leaf that lies along the x axis, with its middle at the origin.
pub fn leaf(at: Vec2, half_length: F32, half_width: F32) -> F32 {
  at.y.abs() - half_width * (1 - (at.x / half_length).powi(2))
}

// Joins two shapes, and rounds the crease between them.
pub fn blend(a: F32, b: F32, softness: F32) -> F32 {
  min(a, b) - max(softness - (a - b).abs(), 0).powi(2) / (4 * softness)
}
