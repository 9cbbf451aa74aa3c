import test_tabs { BrowserTab, css, wait }
import ../looking { is_water, is_within, open_river, open_still_map }
import ../scene/course { site_pose }
import ../traffic/river { site_named }

with test_tabs

test "however a boat was being watched as she retired, she comes back as any new boat does" {
  set_time_limit(480s)
  var window = open_river()
  tab = copy window.tab
  below = site_pose(site_named("Cornflower") - 1)
  midstream = List.filled_by(17, step => below.moved(F32(step), 0).at)
  for (is_followed, is_pointed_at) in [(true, false), (true, true), (false, true)] {
    tab.drag("Cornflower", "Marigold")
    for button in ["Follow Hattie", "Retire Hattie"] { tab.click(button) }
    if not is_followed { tab.click("Follow Hattie") }
    if is_pointed_at { tab.hover("Follow Hattie") }
    window.skip_frames(1)

    tab.drag("Cornflower", "Marigold")
    window.draw()
    expect tab.attribute("Follow Hattie", "aria-pressed") == "false"
    expect midstream.all(at => is_water(window.color(at)))
    for button in ["Follow Hattie", "Retire Hattie"] { tab.click(button) }
    window.skip_frames(1)
  }

  // Her run is marked while she's pointed at.
  tab.drag("Cornflower", "Marigold")
  tab.hover("Follow Hattie")
  window.draw()
  expect not midstream.all(at => is_water(window.color(at)))
}

fn draw_a_run(tab: BrowserTab) {
  for dock in ["Cornflower", "Marigold"] { tab.press_in(dock, "enter") }
  wait(100ms)
}

test "a plain mouse reaches the last of 14 boats, to follow and retire her" {
  set_time_limit(480s)
  (width, height) = each((900, 700), (390, 800))
  tab = open_still_map(width, height)
  map = tab.bounding_box(css("canvas"))
  for _ in 0..7 { draw_a_run(tab) }
  expect tab.bounding_box(css("canvas")) == map
  tab.scroll_by(css(".boats"), 0.0, 1000.0)
  expect is_within(tab.bounding_box("Follow Nell"), tab.bounding_box(css("footer")))
  for button in ["Follow Nell", "Retire Nell"] { tab.click(button) }
  expect tab.is_visible("She'll retire once her raft is delivered.")
}
