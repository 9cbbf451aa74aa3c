import test_tabs
import ../looking { is_water, open_river }
import ../scene/course { site_pose }
import ../traffic/river { site_named }

with test_tabs

test "a boat that retired under the pointer doesn't have her next run marked on the map" {
  set_time_limit(480s)
  var window = open_river()
  tab = copy window.tab
  below = site_pose(site_named("Cornflower") - 1)
  midstream = List.filled_by(17, step => below.moved(F32(step), 0).at)
  tab.drag("Cornflower", "Marigold")
  for button in ["Follow Hattie", "Retire Hattie", "Follow Hattie"] { tab.click(button) }
  window.skip_frames(3)

  tab.drag("Cornflower", "Marigold")
  window.draw()
  expect midstream.all(at => is_water(window.color(at)))
}
