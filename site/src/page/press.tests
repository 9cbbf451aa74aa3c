import shading { Vec2 }
import test_tabs { BoundingBox, BrowserTab, css, wait }
import ../rules/tow { Site }
import ../scene/berths { raft_berths }
import ../scene/layout { beside, dock_at, dock_center, mooring }
import ../testing/driving { RiverWindow, open_river, open_still_map, run_until, show_all }
import ../testing/reading { boats_in, chosen_in, followed_in, sign_of, tolls_in }
import ../traffic/river { docks, narrows, places, site_named }

with test_tabs

// A point on the map, in pixels from its top left corner.
data Spot { x: F64, y: F64 }

fn Spot.moved(self, right: F64, down: F64 = 0.0) -> Spot { Spot { x: @x + right, y: @y + down } }

fn middle_of(name: Str, tab: BrowserTab) -> Spot {
  (box, map) = (tab.bounding_box(sign_of(name)), tab.bounding_box(css(".chart")))
  Spot { x: box.x + box.width / 2.0 - map.x, y: box.y + box.height / 2.0 - map.y }
}

fn touch(tab: BrowserTab, spot: Spot, finger: Int = 1) {
  tab.finger_down(css(".chart"), spot.x, spot.y, finger: finger)
}

fn slide(tab: BrowserTab, spot: Spot, finger: Int = 1) {
  tab.finger_move(css(".chart"), spot.x, spot.y, finger: finger)
}

fn swipe(tab: BrowserTab, from: Spot, right: F64) {
  touch(tab, from)
  slide(tab, from.moved(right))
  tab.finger_up()
}

// Finger 1 moves to the right by this much, and then finger 2 moves as far the other way.
fn spread(tab: BrowserTab, spots: [Spot], right: F64, landing: [Int], lifting: [Int]) {
  for finger in landing { touch(tab, spots[finger - 1], finger: finger) }
  slide(tab, spots[0].moved(right))
  slide(tab, spots[1].moved(-right), finger: 2)
  for finger in lifting { tab.finger_up(finger: finger) }
}

fn expect_no_order(tab: BrowserTab) {
  expect boats_in(tab) == 7 and tolls_in(tab) == 230
  expect tab.count(css(".sign[aria-pressed='true']")) == 0
}

// ## Pinches and swipes

test "a pinch with a finger on Heron Bend's sign zooms in, whichever lands or lifts first" {
  set_time_limit(480s)
  tab = open_still_map(390, 800, is_touched: true)
  for left in ["Cornflower", "Quarry Lock"] {
    for landing in [[1, 2], [2, 1]] {
      for lifting in [[1, 2], [2, 1]] {
        show_all(tab)
        spread(tab, [middle_of(left, tab), middle_of("Heron Bend", tab)], -50.0, landing, lifting)
        expect_no_order(tab)
        expect tab.is_enabled("Zoom out")
      }
    }
  }
}

test "on a phone, a swipe from Quarry Lock's sign pans the map" {
  set_time_limit(480s)
  tab = open_still_map(390, 800, is_touched: true)
  tab.click("Zoom in")
  before = middle_of("Quarry Lock", tab)
  swipe(tab, before, -80.0)
  expect (middle_of("Quarry Lock", tab).x - before.x).round() == -80.0
  expect_no_order(tab)
}

test "a swipe from Otter Bend's sign buys nothing, and a tap on it does" {
  set_time_limit(480s)
  tab = open_still_map(1280, 800, is_touched: true)
  for right in [80.0, -20.0] {
    swipe(tab, middle_of("Otter Bend", tab), right)
    expect_no_order(tab)
  }

  tab.tap("Enlarge Otter Bend")
  expect tolls_in(tab) == 210
}

test "a pinch zooms and gives no order, whatever signs the fingers land on" {
  set_time_limit(960s)
  tab = open_still_map(each(390, 1000), 800, is_touched: true)
  names = (docks + narrows).map(site => places[site].name)

  // Each sign gets the first finger and the second, with both kinds of sign as its partner.
  for index, name in names {
    for step in [1, 7] {
      show_all(tab)
      spots = [middle_of(name, tab), middle_of(names[(index + step) % names.size], tab)]
      outward = if spots[0].x < spots[1].x { -15.0 } else { 15.0 }
      spread(tab, spots, outward, [1, 2], if index % 2 == 0 { [1, 2] } else { [2, 1] })
      expect_no_order(tab)
      expect tab.is_enabled("Zoom out")
    }
  }
}

test "a pinch draws no run if one finger misses the map" {
  set_time_limit(480s)
  tab = open_still_map(390, 800, is_touched: true)
  for elsewhere in [css(".figures"), css(".news"), "Zoom in", "Zoom out"] {
    for is_first in [true, false] {
      if is_first { tab.finger_down(elsewhere, 10.0, 10.0, finger: 2) }
      touch(tab, middle_of("Cornflower", tab))
      if not is_first { tab.finger_down(elsewhere, 10.0, 10.0, finger: 2) }
      slide(tab, middle_of("Marigold", tab))
      for finger in [1, 2] { tab.finger_up(finger: finger) }
      expect_no_order(tab)
    }
  }
}

fn drag(tab: BrowserTab, from: Spot, to: Spot) {
  tab.point_at(css(".chart"), from.x, from.y)
  tab.pointer_down()
  tab.point_at(css(".chart"), to.x, to.y)
  tab.pointer_up()
}

test "a drag from any corner of a lock's or a bend's sign only pans, even if it has nothing to sell" {
  set_time_limit(960s)
  name = places[narrows[each(0..7)]].name
  sign = sign_of(name)
  tab = open_still_map(1280, 800)
  for tolls in [230, 130] {
    // On a small map a sign may lie over a dock.
    tab.resize(390, 800)
    show_all(tab)
    (middle, box) = (middle_of(name, tab), tab.bounding_box(sign))
    for (right, down) in [(-0.4, -0.4), (0.4, -0.4), (-0.4, 0.4), (0.4, 0.4)] {
      corner = middle.moved(right * box.width, down: down * box.height)
      drag(tab, corner, middle_of("Marigold", tab))
    }

    // There's room to pan once it's zoomed in.
    tab.scroll_by(sign, 0.0, -400.0)
    before = middle_of(name, tab)
    drag(tab, before, before.moved(-10.0))
    expect (middle_of(name, tab).x - before.x).round() == -10.0
    expect boats_in(tab) == 7 and tolls_in(tab) == tolls

    tab.resize(1280, 800)
    show_all(tab)
    while tab.is_visible("Enlarge {name}") { tab.click("Enlarge {name}") }
  }
}

// ## Clicks

test "a slow click that slips by two pixels still buys, and a right click does nothing" {
  set_time_limit(480s)
  tab = open_still_map(1280, 800)
  sign = middle_of("Otter Bend", tab)
  tab.point_at(css(".chart"), sign.x, sign.y)
  tab.pointer_down()
  tab.point_at(css(".chart"), sign.x + 2.0, sign.y)
  wait(2s)
  tab.pointer_up()
  expect tolls_in(tab) == 210
  for target in ["Enlarge Otter Bend", "Cornflower"] { tab.right_click(target) }
  expect tolls_in(tab) == 210 and chosen_in(tab) == []
}

test "a chosen dock stays chosen through a purchase" {
  set_time_limit(480s)
  tab = open_still_map(1280, 800)
  for target in ["Cornflower", "Enlarge Otter Bend", "Marigold"] { tab.click(target) }
  expect tolls_in(tab) == 210
  expect tab.is_visible("Hattie now runs between Cornflower and Marigold.")
}

test "a click on open land lets go of a chosen dock" {
  set_time_limit(480s)
  tab = open_still_map(1280, 800)
  tab.click("Cornflower")
  click_at(tab, Spot { x: 850.0, y: 400.0 - tab.bounding_box(css(".chart")).y })
  tab.click("Marigold")
  expect chosen_in(tab) == ["Marigold"] and boats_in(tab) == 7
}

test "a press that's kept down while its sign's offer changes buys nothing, and the next one does" {
  set_time_limit(1920s)
  tab = open_still_map(1280, 800)
  for name in ["Otter Bend", "Otter Bend", "Mill Lock", "Mill Lock"] { tab.click("Enlarge {name}") }
  run_until(tab, 477)
  tab.click("1×")
  tab.hover("Enlarge Otter Bend")
  tab.pointer_down()
  tab.focus("Enlarge Mill Lock")
  tab.key_down("space")
  wait(6s)
  tab.key_up("space")
  tab.pointer_up()
  expect tab.count(css(".held")) == 2 and not tab.is_visible(css(".undo"))
  tab.press_in("Dredge Mill Lock", "space")
  expect tab.texts(css(".undo")) == ["Undo Mill Lock 100 tolls"]
  tab.click("Dredge Otter Bend")
  expect tab.texts(css(".undo")) == ["Undo Otter Bend 200 tolls"]
}

// ## Tows beside docks

const chalk_bluff = site_named("Chalk Bluff")

fn spot_of(at: Vec2, window: RiverWindow) -> Spot {
  (x, y) = window.lens.to_canvas(at)
  Spot { x, y }
}

fn click_at(tab: BrowserTab, spot: Spot, is_touched: Bool = false) {
  if is_touched { swipe(tab, spot, 0.0) } else { drag(tab, spot, spot) }
}

// It's paused at 0:05, when Greta is at Chalk Bluff. The spot is the middle of her raft.
fn find_greta(is_touched: Bool = false) -> (RiverWindow, Spot) {
  var window = open_river(width: 1280, height: 800, is_touched: is_touched)
  window.skip_frames(49)
  window.tab.click("Pause")
  traffic = window.world.company.traffic
  berths = raft_berths(traffic, traffic.find_boat("Greta") else never)
  var middle = Vec2.zero()
  for berth in berths { middle += berth.pose.at / F32(berths.size) }
  spot = spot_of(middle, window)
  (window, spot)
}

test "a click or a tap on Greta's raft at Chalk Bluff rides with her, and one on its barges chooses it" {
  set_time_limit(480s)
  is_touched = each(false, true)
  (window, raft) = find_greta(is_touched: is_touched)
  tab = window.tab
  moored = spot_of(mooring(chalk_bluff, site_named("Port Amber"), 0).at, window)
  click_at(tab, moored, is_touched: is_touched)
  expect chosen_in(tab) == ["Chalk Bluff"] and followed_in(tab) == []

  // It makes no difference that this very dock was chosen.
  for _ in 0..2 {
    click_at(tab, raft, is_touched: is_touched)
    expect followed_in(tab) == ["Greta"] and chosen_in(tab) == [] and boats_in(tab) == 7
    tab.click("Follow Greta")
  }
}

test "a raft beside a dock stands for that dock, at the start of a drag or once another dock is chosen" {
  set_time_limit(480s)
  (window, raft) = find_greta()
  tab = window.tab
  drag(tab, raft, middle_of("Marigold", tab))
  tab.click("Marigold")
  click_at(tab, raft)
  for name in ["Hattie", "Ida"] {
    expect tab.attribute("Follow {name}", "data-tip") == "Chalk Bluff to Marigold"
  }

  expect boats_in(tab) == 9 and followed_in(tab) == [] and chosen_in(tab) == []
}

fn is_under_sign(spot: Spot, tab: BrowserTab) -> Bool {
  map = tab.bounding_box(css(".chart"))
  point = BoundingBox { x: map.x + spot.x, y: map.y + spot.y, width: 1.0, height: 1.0 }
  tab.bounding_boxes(css(".sign")).any(sign => sign.overlaps(point))
}

// Presses a tow on her towboat, and on the barges that are nearest to the dock and farthest from
// it.
fn expect_presses_to_ride(index: Size, dock: Site, window: RiverWindow) {
  (tab, traffic) = (window.tab, window.world.company.traffic)
  name = traffic.boats[index].name
  barges = raft_berths(traffic, index)
    .map(berth => berth.pose.at)
    .sorted_by(at => (at - dock_center(dock)).length().to_int_clamped(0, 999))
  for at in [barges.first(), barges.last(), towboat_at(index, window)].filter_map(at => at) {
    if is_under_sign(spot_of(at, window), tab) { continue }
    click_at(tab, spot_of(at, window))
    expect followed_in(tab) == [name] and chosen_in(tab) == []
    tab.click("Follow {name}")
  }
}

fn towboat_at(index: Size, window: RiverWindow) -> Vec2? {
  window.world.scene.towboats.get(window.world.company.traffic.boats[index].name)?.pose.at
}

// These are the moorings and the ends of the quay that are nearest to the river.
fn expect_presses_to_choose(dock: Site, window: RiverWindow) {
  moorings = docks.filter(other => other != dock).map(other => mooring(dock, other, 9).at)
  ends = [F32(-71), 71].map(upstream => beside(dock, upstream, 62).at)
  for at in moorings[3..5] + ends {
    click_at(window.tab, spot_of(at, window))
    expect chosen_in(window.tab) == [places[dock].name] and followed_in(window.tab) == []
    window.tab.press_in(css("canvas"), "escape")
  }
}

test "at any dock, a press on a tow rides with her, and one on the quay or a mooring chooses the dock" {
  set_time_limit(1920s)
  var window = open_river(width: 1280, height: 800), untried = copy docks
  window.tab.drag("Cornflower", "Marigold")
  _ = window.world.company.draw_run(site_named("Cornflower"), site_named("Marigold"))
  window.tab.set_frame_rate(4)
  window.tab.click("3×")
  for _ in 0..400 {
    if untried.is_empty() { break }
    wait(250ms)
    window.world.advance(0.25, rate: 3.0)
    for index in 0..8 {
      dock = dock_at(towboat_at(index, window) else continue) else continue
      if not untried.has(dock) { continue }
      untried.retain(other => other != dock)
      expect_presses_to_ride(index, dock, window)
      expect_presses_to_choose(dock, window)
    }
  }

  expect untried == []
}
