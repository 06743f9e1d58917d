import shading { vec2 }
import test_tabs { open_tab, wait }
import ./layout { place }
import ./looking { look, open_clearing }

with test_tabs

test "the wheel runs clockwise from red through green to blue, on dark moss" {
  tab = open_clearing()
  red = look(tab, place(0, 98))
  green = look(tab, place(120, 98))
  blue = look(tab, place(240, 98))
  moss = look(tab, vec2(30, 10))
  expect red.r > 150 and red.r > red.g + 50 and red.r > red.b + 50
  expect green.g > 150 and green.g > green.r + 40 and green.g > green.b + 40
  expect blue.b > 150 and blue.b > blue.r + 50 and blue.b > blue.g + 30
  expect 20 < moss.brightness() < 110 and moss.g > moss.r
}

test "a browser without a GPU is told so" {
  tab = open_tab("/")
  wait(100ms)
  expect tab.is_visible("This page needs a browser that has WebGPU.")
}
