import test_tabs { open_tab }
import ./viewing { look, open_workshop, shows }

with test_tabs

test "the room has a wall, a floor, a track and a garden" {
  tab = open_workshop()
  look(tab)
  expect shows(tab, vec2(0.4, 2.6), 0x27585c)
  expect shows(tab, vec2(37, 17), 0x956c4d)
  expect shows(tab, vec2(7.3, 8.14), 0x4a3229)
  expect shows(tab, vec2(0.5, 21), 0x4f7f45)
}

test "a browser with no GPU is told so" {
  expect open_tab("/").is_visible("This page needs WebGPU.")
}
