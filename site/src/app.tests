import shading { vec2 }
import test_tabs { open_tab, wait }
import ./looking { is_land, is_water, open_river }

with test_tabs

test "the river runs through fields to the sea" {
  set_time_limit(120s)
  window = open_river()
  window.draw()
  expect is_water(window.color(vec2(1795, 745))) and is_water(window.color(vec2(2100, 1100)))
  expect is_land(window.color(vec2(1400, 600))) and is_land(window.color(vec2(100, 800)))
}

test "a browser that has no GPU is told so" {
  tab = open_tab("/")
  wait(1s)
  expect tab.is_visible("This page needs WebGPU.")
}
