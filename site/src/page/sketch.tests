import test_tabs { css }
import ../looking { RiverWindow, open_river }
import ../traffic/river { docks, places, site_named }

with test_tabs

test "a drag that ends on Poppy Landing's sign, beside Fern Hollow's quay, goes to Poppy Landing" {
  set_time_limit(480s)
  window = open_river()
  window.point_at(dock_center(site_named("Cornflower")))
  window.tab.pointer_down()
  window.tab.point_at("Poppy Landing", 12.0, 15.0)
  window.tab.pointer_up()
  expect window.tab.attribute("Follow Hattie", "data-tip") == "Poppy Landing to Cornflower"
}

// The docks of the run that has just been drawn, if any. Its boat is retired, to be used again.
fn take_new_run(edit window: RiverWindow) -> Set<Text> {
  if window.tab.count(css(".boats button")) == 7 { return Set() }
  ends = window.tab.attribute("Follow Hattie", "data-tip") else panic("every boat has a tip")
  for button in ["Follow Hattie", "Retire Hattie", "Follow Hattie"] { window.tab.click(button) }
  window.skip_frames(1)
  Set.of(ends.split_text(" to ").list().map(name => "{name}"))
}

test "a drag that ends anywhere on a dock's sign goes to that dock, in a window of any size" {
  set_time_limit(480s)
  var window = open_river()
  for (width, height) in [(1100, 700), (900, 620), (800, 420)] {
    window.tab.resize(width, height)
    window.skip_frames(1)
    for to in docks.map(dock => places[dock].name) {
      from = if to == "Chalk Bluff" { "Heather Falls" } else { "Chalk Bluff" }
      sign = window.tab.bounding_box(to)
      for share in [0.1, 0.9] {
        window.tab.hover(from)
        window.tab.pointer_down()
        window.tab.point_at(to, sign.width * share, sign.height * share)
        window.tab.pointer_up()
        expect take_new_run(edit window) == Set.of(["{from}", to])
      }
    }
  }
}

test "a drag from dock to dock draws that run, even if a third dock had been chosen" {
  set_time_limit(480s)
  window = open_river()
  window.tab.click("Rosebank")
  window.tab.drag("Marigold", "Mint Creek")
  expect window.tab.attribute("Follow Hattie", "data-tip") == "Marigold to Mint Creek"
}
