import test_tabs
import ../looking { is_water, open_river }
import ../scene/course { site_pose }
import ../traffic/river { site_named }

with test_tabs

test "however a boat was being watched as she retired, she comes back as any new boat does" {
  set_time_limit(480s)
  var window = open_river()
  tab = copy window.tab
  below = site_pose(site_named("Cornflower") - 1)
  midstream = List.filled_by(17, step => below.moved(F32(step), 0).at)
  for (is_followed, is_pointed_at) in [(true, false), (true, true), (false, true)] {
    tab.drag("Cornflower", "Marigold")
    for button in ["Follow Hattie", "Retire Hattie"] { tab.click(button) }
    if not is_followed { tab.click("Follow Hattie") }
    if is_pointed_at { tab.hover("Follow Hattie") }
    window.skip_frames(1)

    tab.drag("Cornflower", "Marigold")
    window.draw()
    expect tab.attribute("Follow Hattie", "aria-pressed") == "false"
    expect midstream.all(at => is_water(window.color(at)))
    for button in ["Follow Hattie", "Retire Hattie"] { tab.click(button) }
    window.skip_frames(1)
  }

  // Her run is marked while she's pointed at.
  tab.drag("Cornflower", "Marigold")
  tab.hover("Follow Hattie")
  window.draw()
  expect not midstream.all(at => is_water(window.color(at)))
}
