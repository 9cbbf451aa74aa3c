import test_tabs { BrowserTab, css, wait }
import ../testing/driving { open_still_map }

with test_tabs

fn is_following_cora(tab: BrowserTab) -> Bool {
  tab.attribute("Follow Cora", "aria-pressed") == "true"
}

test "zooming keeps a boat in view, panning lets her go, and her name then shows the whole map" {
  set_time_limit(480s)
  tab = open_still_map(1280, 800)
  tab.click("Follow Cora")
  wait(3s)
  tab.click("Zoom in")
  expect is_following_cora(tab)
  tab.press_in(css("canvas"), "left")
  expect not is_following_cora(tab) and tab.is_enabled("Show all")
  tab.click("Follow Cora")
  expect is_following_cora(tab)
  tab.click("Follow Cora")
  expect not is_following_cora(tab) and tab.is_disabled("Show all")
}

test "on the map, + zooms in, an arrow key pans by a tenth of its width, and - zooms out" {
  set_time_limit(480s)
  tab = open_still_map(1280, 800)
  tab.press_in(css("canvas"), "+")
  expect tab.is_enabled("Show all")
  before = tab.bounding_box("Poppy Landing")
  tab.press("left")
  expect (tab.bounding_box("Poppy Landing").x - before.x).round() == 128.0
  tab.press("-")
  expect tab.is_disabled("Show all")
}
