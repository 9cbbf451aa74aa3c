import test_tabs { BoundingBox, BrowserTab, css, wait }
import ../looking { boats_in, open_still_map, show_all, tolls_in }
import ../traffic/river { site_named }

with test_tabs

// A point on the map, in pixels from its top left corner.
data Spot { x: F64, y: F64 }

fn Spot.moved(self, right: F64, down: F64 = 0.0) -> Spot { Spot { x: @x + right, y: @y + down } }

fn middle_of(sign: Str, tab: BrowserTab) -> Spot {
  (box, map) = (tab.bounding_box(css(".sign", showing: sign)), tab.bounding_box(css(".chart")))
  Spot { x: box.x + box.width / 2.0 - map.x, y: box.y + box.height / 2.0 - map.y }
}

fn land(tab: BrowserTab, spot: Spot, finger: Int = 1) {
  tab.finger_down(css(".chart"), spot.x, spot.y, finger: finger)
}

fn slide(tab: BrowserTab, spot: Spot, finger: Int = 1) {
  tab.finger_move(css(".chart"), spot.x, spot.y, finger: finger)
}

fn swipe(tab: BrowserTab, from: Spot, right: F64) {
  land(tab, from)
  slide(tab, from.moved(right))
  tab.finger_up()
}

// Finger 1 moves 50 pixels left, and then finger 2 moves 50 right.
fn spread(tab: BrowserTab, spots: [Spot], landing: [Int], lifting: [Int]) {
  for finger in landing { land(tab, spots[finger - 1], finger: finger) }
  slide(tab, spots[0].moved(-50.0))
  slide(tab, spots[1].moved(50.0), finger: 2)
  for finger in lifting { tab.finger_up(finger: finger) }
}

fn expect_no_order(tab: BrowserTab) {
  expect boats_in(tab) == 7 and tolls_in(tab) == 230
  expect tab.count(css(".sign[aria-pressed='true']")) == 0
}

// ## Pinches and swipes

test "a pinch with a finger on Heron Bend's sign zooms in, whichever lands or lifts first" {
  set_time_limit(480s)
  tab = open_still_map(390, 800, is_touched: true)
  for left in ["Cornflower", "Quarry Lock"] {
    for landing in [[1, 2], [2, 1]] {
      for lifting in [[1, 2], [2, 1]] {
        show_all(tab)
        spread(tab, [middle_of(left, tab), middle_of("Heron Bend", tab)], landing, lifting)
        expect_no_order(tab)
        expect tab.is_enabled("Zoom out")
      }
    }
  }
}

test "on a phone, a swipe from Quarry Lock's sign pans the map" {
  set_time_limit(480s)
  tab = open_still_map(390, 800, is_touched: true)
  tab.click("Zoom in")
  before = middle_of("Quarry Lock", tab)
  swipe(tab, before, -80.0)
  expect (middle_of("Quarry Lock", tab).x - before.x).round() == -80.0
  expect_no_order(tab)
}

test "a swipe from Otter Bend's sign buys nothing, and a tap on it does" {
  set_time_limit(480s)
  tab = open_still_map(1280, 800, is_touched: true)
  for right in [80.0, -20.0] {
    swipe(tab, middle_of("Otter Bend", tab), right)
    expect_no_order(tab)
  }

  tab.tap("Enlarge Otter Bend")
  expect tolls_in(tab) == 210
}
