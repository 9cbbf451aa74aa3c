import test_tabs { BoundingBox, BrowserTab, css, wait }
import ../looking { open_still_map }
import ../scene/layout { dock_center, dock_radius }
import ../traffic/river { site_named }
import ./lens { Lens }

with test_tabs

// With the whole map shown, this takes in a dock's basin and its buildings.
fn box_of(dock: Site, tab: BrowserTab) -> BoundingBox {
  map = tab.bounding_box(css("canvas"))
  lens = Lens { width: map.width, height: map.height }
  (left, top) = lens.to_canvas(dock_center(dock) - dock_radius)
  (right, bottom) = lens.to_canvas(dock_center(dock) + dock_radius)
  BoundingBox { x: map.x + left, y: map.y + top, width: right - left, height: bottom - top }
}

test "a run can be drawn from Rosebank while the last run's message is showing" {
  set_time_limit(480s)
  tab = open_still_map(1280, 800)
  tab.drag("Cornflower", "Port Amber")
  tab.drag("Marigold", "Mint Creek")
  wait(500ms)
  expect tab.is_visible("Ida now runs between Marigold and Mint Creek.")
  for message in tab.bounding_boxes(css(".toast")) {
    expect not message.overlaps(tab.bounding_box("Rosebank"))
    expect not message.overlaps(box_of(site_named("Rosebank"), tab))
  }

  tab.drag("Rosebank", "Fern Hollow")
  expect tab.is_visible("June now runs between Rosebank and Fern Hollow.")
}
