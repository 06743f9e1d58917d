// The window's size. It's never 0, since the camera divides by it.
import shading { vec2 }
import viewport

pub live pixels = vec2(F32(max(viewport.width, 1)), F32(max(viewport.height, 1)))
