import test_tabs { css }
import ../looking { RiverWindow, open_river }
import ../traffic/river { docks, places, site_named }

with test_tabs

test "a drag that ends on Poppy Landing's sign, beside Fern Hollow's quay, goes to Poppy Landing" {
  set_time_limit(480s)
  window = open_river()
  window.point_at(dock_center(site_named("Cornflower")))
  window.tab.pointer_down()
  window.tab.point_at("Poppy Landing", 12.0, 15.0)
  window.tab.pointer_up()
  expect window.tab.attribute("Follow Hattie", "data-tip") == "Poppy Landing to Cornflower"
}
