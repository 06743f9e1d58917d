// Reading the picture's pixels, in a window that's the size of `desk`.
import shading { Vec2, vec2 }
import test_tabs { BrowserTab, css, wait }
import ../colors { color_of }
import ../wheel { Hue }
import ./viewer { desk, open_page }

// The page, with a picture to look at.
pub fn open_drawn() -> BrowserTab {
  tab = open_page(frame_rate: 10)
  watch(tab, 1s)
  tab
}

// Lets time pass. A test's GPU is slow, so only the last frames are drawn.
pub fn watch(tab: BrowserTab, time: Duration) {
  wait(time - 200ms)
  tab.set_gpu_drawing(true)
  wait(200ms)
  tab.set_gpu_drawing(false)
}

// Each channel runs from 0 to 255.
pub data Seen { r: Int, g: Int, b: Int }

pub fn Seen.brightness(self) -> Int { max(@r, max(@g, @b)) }

pub fn Seen.is_fur(self) -> Bool { @r > 120 and @r > @g + 25 and @g > @b + 25 }
pub fn Seen.is_red(self) -> Bool { @r > 130 and @r > @g + 40 and @r > @b + 40 }
pub fn Seen.is_green(self) -> Bool { @g > 130 and @g > @r + 40 and @g > @b + 20 }
pub fn Seen.is_blue(self) -> Bool { @b > 130 and @b > @r + 40 and @b > @g + 20 }

// Whether it's bright, and strongest and weakest in the same channels as this hue.
pub fn Seen.is_tinted(self, hue: Hue) -> Bool {
  color = color_of(F32(hue))
  ranked = [(color.r, @r), (color.g, @g), (color.b, @b)].sorted_by(((amount, _)) => amount)
  ranked[2].1 > 150 and ranked[2].1 > ranked[0].1 + 30
}

pub fn look(tab: BrowserTab, at: Vec2) -> Seen {
  pixel = desk.pixel_at(at)
  color = tab.color_at(css("canvas"), F64(pixel.x), F64(pixel.y))
  Seen { r: color.r, g: color.g, b: color.b }
}

// Looks at a few places within about a nut's width of this one.
pub fn look_around(tab: BrowserTab, at: Vec2) -> List<Seen> {
  [vec2(0, 0), vec2(-2, 0), vec2(2, 0), vec2(0, -2), vec2(0, 2)].map(step => look(tab, at + step))
}

// Looks at three pixels in a row, so as not to miss a thin line.
pub fn look_across(tab: BrowserTab, at: Vec2) -> List<Seen> {
  [vec2(-0.5, 0), vec2(0, 0), vec2(0.5, 0)].map(step => look(tab, at + step))
}

// Looks at places that are a pixel and a half apart, along part of the line between two others.
pub fn look_along(tab: BrowserTab, from: Vec2, to: Vec2, count: Size) -> List<Seen> {
  step = (to - from).normalize_or_zero() * 0.75
  List.filled_by(count, k => look(tab, from.mix(to, 0.4) + step * F32(k)))
}
