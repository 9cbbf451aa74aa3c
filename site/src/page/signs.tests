import test_tabs { BoundingBox, BrowserTab, css, wait }
import ../company/company { boat_names }
import ../draw/docks as dock_shapes
import ../rules/tow { Site }
import ../scene/course { site_pose }
import ../scene/layout { dock_center }
import ../testing/driving {
  draw_still, enlarge_each_minute, open_river, open_still_map, run_for, show_all,
}
import ../testing/looking { concrete, is_shade_of, is_water, sand }
import ../testing/reading { is_within, offer_on, price_on, sign_of, tolls_in }
import ../traffic/river { docks, narrows, places, site_named }
import ./lens { Lens }
import ./signposts { foot_of }

with test_tabs

// ## Prices

test "on a phone, the first tap on a lock's sign shows its price, and the second pays it" {
  set_time_limit(480s)
  tab = open_still_map(390, 800, is_touched: true)
  tab.tap("Enlarge High Lock")
  expect tolls_in(tab) == 230 and tab.is_enabled("Zoom out")
  expect is_within(tab.bounding_box("Enlarge High Lock"), tab.bounding_box(css("canvas")))
  expect tab.has_text("Enlarge High Lock", "2×3 ▲ 20")
  tab.tap("Enlarge High Lock")
  expect tolls_in(tab) == 210 and tab.has_text("Enlarge High Lock", "3×3")
}

type Press = mouse | finger | key

fn is_price_in_sight(tab: BrowserTab, name: Str) -> Bool {
  if not tab.is_visible(price_on(name)) { return false }
  price = tab.bounding_box(price_on(name))
  is_within(price, tab.bounding_box(css("canvas")))
    and not price.overlaps(tab.bounding_box(css(".zoomable-buttons")))
}

// Presses a sign near its top left corner, and returns the tolls that it took.
fn cost_of(press: Press, tab: BrowserTab, name: Str) -> Int? {
  (sign, before) = ("Enlarge {name}", try tolls_in(tab))
  match press {
    :mouse => {
      tab.point_at(sign, 20.0, 5.0)
      tab.pointer_down()
      tab.pointer_up()
    }
    :finger => {
      tab.finger_down(sign, 20.0, 5.0)
      tab.finger_up()
    }
    :key => tab.press_in(sign, "enter")
  }

  before - try tolls_in(tab)
}

fn expect_to_be_shown_then_sold(press: Press, tab: BrowserTab, name: Str, price: Int) {
  expect not is_price_in_sight(tab, name)
  expect cost_of(press, tab, name) == 0
  wait(1s)
  expect is_price_in_sight(tab, name)
  expect is_within(tab.bounding_box("Enlarge {name}"), tab.bounding_box(css("canvas")))
  expect cost_of(press, tab, name) == price
}

test "on a small map, any press on any sign shows its price before it buys, even from a boat" {
  set_time_limit(480s)
  (press, width, height) =
    each((Press.finger, 390, 800), (Press.mouse, 800, 420), (Press.key, 600, 600))
  tab = open_still_map(width, height, is_touched: press == :finger)
  for index, site in narrows {
    show_all(tab)
    if index == 0 { tab.click("Follow Cora") }
    expect_to_be_shown_then_sold(press, tab, places[site].name, 20)
  }
}

// Drags the map until the top left corner of a sign's price is at this point of the window.
fn drag_price_to(tab: BrowserTab, name: Str, x: F64, y: F64) {
  (price, map) = (tab.bounding_box(price_on(name)), tab.bounding_box(css("canvas")))
  tab.point_at(css("canvas"), price.x - 45.0, price.y - map.y)
  tab.pointer_down()
  tab.point_at(css("canvas"), x - 45.0, y - map.y)
  tab.pointer_up()
}

test "a price that's off the map's edge or under its buttons is brought into sight before it's paid" {
  set_time_limit(480s)
  press = each(Press.mouse, Press.finger)
  tab = open_still_map(1100, 700)
  for _ in 0..2 { tab.click("Zoom in") }
  (map, buttons) = (tab.bounding_box(css("canvas")), tab.bounding_box(css(".zoomable-buttons")))
  hiding_places = [
    (500.0, map.y + map.height, 20),
    (map.width - 15.0, 300.0, 30),
    (buttons.x + 5.0, buttons.y + 5.0, 50),
  ]

  for (x, y, price) in hiding_places {
    drag_price_to(tab, "Quarry Lock", x, y)
    expect_to_be_shown_then_sold(press, tab, "Quarry Lock", price)
  }
}

test "Enter buys nothing from a sign that has left the screen since it got the focus" {
  set_time_limit(480s)
  tab = open_still_map(1100, 700)
  tab.focus("Enlarge High Lock")
  tab.scroll_by(css("canvas"), 0.0, -1000.0)
  expect_to_be_shown_then_sold(:key, tab, "High Lock", 20)
}

test "the crop's button shows its price in any window" {
  set_time_limit(480s)
  tab = open_still_map(1280, 800, is_touched: each(false, true))
  for width in [320, 390, 600, 760, 900, 1280] {
    tab.resize(width, 700)
    expect tab.has_text("Bumper crop", "100")
    expect is_within(tab.bounding_box("Bumper crop"), tab.bounding_box(css("main")))
  }
}

// ## In a Drought

// The verb is in the sign's label, for a screen reader.
fn expect_offer(tab: BrowserTab, verb: Str, name: Str, offer: Str) {
  expect tab.name_of(sign_of(name)) == "{verb} {name}" and offer_on(name, tab) == offer
}

test "a held place's sign offers dredging at a price that doubles, until Spring" {
  set_time_limit(1920s)
  tab = open_still_map(1280, 800)
  enlarge_each_minute(tab, 8)
  run_for(tab, 225)
  expect tab.texts(css(".held small:not(.queue)")) == List.filled(7, "3×3 Dredge 100")
  expect tab.attribute("Dredge Tide Lock", "data-tip")
    == "Dredge it to take 5×6 barges for the rest of this Drought, for 100 tolls"

  tolls = tolls_in(tab) else never
  for (name, spent) in [("Tide Lock", 100), ("Devil's Elbow", 300), ("Quarry Lock", 700)] {
    tab.click("Dredge {name}")
    expect tolls_in(tab) == tolls - spent and tab.texts(css("p.sign")).has("{name} 5×6 each way")
  }

  expect tab.texts(css(".held small:not(.queue)")) == List.filled(4, "3×3 Dredge 800")
  tab.click("Dredge Mill Lock")
  expect tolls_in(tab) == tolls - 700
  expect tab.is_visible("You need {1500 - tolls} more tolls. Each delivery earns one.")

  run_for(tab, 15)
  expect tab.texts(css(".sign:has(em) small")) == List.filled(7, "5×6 each way")
}

test "a lock that's enlarged past 3×3 in a Drought warns that it will be held, and then says so" {
  set_time_limit(1920s)
  var window = open_river(width: 1280, height: 800)
  tab = copy window.tab
  (lock, bend) = (site_pose(site_named("High Lock")), site_pose(site_named("Devil's Elbow")))
  tab.click("Pause")
  for name in ["High Lock", "Devil's Elbow", "Devil's Elbow", "Devil's Elbow"] {
    tab.click("Enlarge {name}")
    window.world.company.enlarge(site_named(name))
  }

  expect tab.attribute("Enlarge High Lock", "data-tip")
    == "Enlarge it to take 5×3 barges, for 30 tolls"

  // It's paused in the Drought, with no raft in High Lock.
  var seconds = 489
  window.world.advance(489.0)
  while window.world.company.traffic.ledger.tows.any(tow => tow.site() == site_named("High Lock")) {
    window.world.advance(3.0)
    seconds += 3
  }

  run_for(tab, seconds)
  expect_offer(tab, "Enlarge", "Otter Bend", "2×3 ▲ 20")
  expect_offer(tab, "Dredge", "Devil's Elbow", "3×3 Dredge 100")
  expect tab.attribute("Enlarge High Lock", "data-tip")
    == "Enlarge it to take 5×3 barges, for 30 tolls. The Drought will hold it to 3×3 unless you dredge it too."

  tolls = tolls_in(tab) else never
  tab.press_in("Enlarge High Lock", "enter")
  expect tolls_in(tab) == tolls - 30
  expect_offer(tab, "Dredge", "High Lock", "3×3 Dredge 100")
  expect tab.is_visible(
    "High Lock is enlarged, but the Drought holds it to 3×3 until it's dredged."
  )
  wait(2s)
  draw_still(tab)
  for side in [F32(-1), 1] {
    expect is_shade_of(window.color(lock.moved(20, side * 16).at), concrete)
    expect is_shade_of(window.color(bend.moved(0, side * 36).at), sand)
  }

  // The sign has kept the focus.
  tab.press("enter")
  wait(1750ms)
  draw_still(tab)
  expect tolls_in(tab) == tolls - 130
  expect_offer(tab, "Enlarge", "High Lock", "5×3 ▲ 50")
  for side in [F32(-1), 1] { expect is_water(window.color(lock.moved(20, side * 15).at)) }
  tab.press("enter")
  expect tolls_in(tab) == tolls - 180 and tab.is_visible("5×6 each way")
}

test "on a phone, the first tap on a held place's sign shows its price, and the second dredges it" {
  set_time_limit(1920s)
  tab = open_still_map(1280, 800, is_touched: true)
  for _ in 0..2 { tab.tap("Enlarge High Lock") }
  run_for(tab, 480)
  tab.resize(390, 800)
  wait(250ms)
  show_all(tab)
  tolls = tolls_in(tab) else never
  tab.tap("Dredge High Lock")
  expect tolls_in(tab) == tolls and tab.is_enabled("Zoom out")
  expect is_within(tab.bounding_box("Dredge High Lock"), tab.bounding_box(css("canvas")))
  expect_offer(tab, "Dredge", "High Lock", "3×3 Dredge 100")
  tab.tap("Dredge High Lock")
  expect tolls_in(tab) == tolls - 100
  expect_offer(tab, "Enlarge", "High Lock", "5×3 ▲ 50")
}

// ## Where they stand

test "with the whole map on a phone, all 16 signs are whole, and none overlaps another" {
  set_time_limit(480s)
  tab = open_still_map(390, 800)
  signs = tab.bounding_boxes(css(".sign"))
  expect signs.size == 16
  expect signs.filter(sign => not is_within(sign, tab.bounding_box(css("canvas")))) == []
  expect signs.filter(sign => signs.count(other => other.overlaps(sign)) > 1) == []
}

// From the nearest point of a sign to the middle of a place, in the map's units.
fn distance_between(sign: BoundingBox, site: Site, map: BoundingBox) -> F32 {
  lens = Lens { width: map.width, height: map.height }
  middle = if docks.has(site) { dock_center(site) } else { site_pose(site).at }
  first = lens.to_map(sign.x - map.x, sign.y - map.y)
  last = lens.to_map(sign.x + sign.width - map.x, sign.y + sign.height - map.y)
  (middle.max(first).min(last) - middle).length()
}

fn covers_quay(sign: BoundingBox, dock: Site, map: BoundingBox) -> Bool {
  lens = Lens { width: map.width, height: map.height }
  points = List.filled_by(21 * 21, index => {
    (across, down) = (F64(index % 21) / 20.0, F64(index / 21) / 20.0)
    lens.to_map(sign.x - map.x + sign.width * across, sign.y - map.y + sign.height * down)
  })

  dock_shapes.quay(dock).any(shape => points.any(at => shape.distance(at) < 0))
}

// All the room that a lock's or a bend's sign could take once it adds "13 tows held up", which is
// 12 pixels by 82. It grows away from the river, and evenly along it.
fn with_queue(sign: BoundingBox, site: Site) -> BoundingBox {
  away = foot_of(site) - site_pose(site).at
  back = (away / away.max_abs_component() - 1) / 2
  (wider, taller) = (max(82.0 - sign.width, 0.0), 12.5)
  BoundingBox {
    x: sign.x + F64(back.x) * wider,
    y: sign.y + F64(back.y) * taller,
    width: sign.width + wider,
    height: sign.height + taller,
  }
}

fn expect_signs_in_place(tab: BrowserTab) {
  (map, sites) = (tab.bounding_box(css("canvas")), docks + narrows)
  var signs = tab.bounding_boxes(css(".sign"))
  expect signs.size == sites.size
  for index, site in sites {
    sign = signs[index]
    expect is_within(sign, map)
    expect distance_between(sign, site, map) < 120
    expect sites.filter(other => distance_between(sign, other, map) == 0) == []
    if not tab.is_visible(css(".sign small")) { continue }
    expect docks.filter(dock => dock != site and covers_quay(sign, dock, map)) == []
    if narrows.has(site) and tab.count(css("#narrows-{site} .queue")) == 0 {
      signs[index] = with_queue(sign, site)
    }
  }

  signs.push(tab.bounding_box(css(".zoomable-buttons")))
  expect signs.filter(sign => signs.count(other => other.overlaps(sign)) > 1) == []
}

// These run from a phone, where signs show only names, to a desktop's window.
const windows_for_signs = [
  (390, 800), (900, 700), (1280, 800), (430, 930), (600, 800), (800, 420), (880, 700), (1100, 620),
]

test "with the whole map shown, each sign is whole, by its place and clear, whatever it says" {
  set_time_limit(480s)
  tab = open_still_map(1280, 800, is_touched: each(false, true))
  for has_runs in [true, false] {
    for (width, height) in windows_for_signs {
      tab.resize(width, height)
      show_all(tab)
      expect_signs_in_place(tab)
    }

    if not has_runs { break }
    for name in boat_names[..7] {
      for button in ["Follow {name}", "Retire {name}"] { tab.press_in(button, "enter") }
    }

    for _ in 0..3 { tab.press_in("Enlarge Quarry Lock", "enter") }
    expect tab.count(css(".unserved")) == 9
  }
}

// Each part of the year is in the window, and clear of all else in the top bar.
fn expect_year_in_sight(tab: BrowserTab) {
  parts = tab.bounding_boxes(css(".year dt, .year dd"))
  others = tab.bounding_boxes(css(".top-bar :is(h1, button, .figures)"))
  expect parts.size >= 4 and not tab.overflows_horizontally(css(".year"))
  for part in parts {
    expect is_within(part, tab.bounding_box(css(".top-bar")))
    expect (parts + others).count(other => other.overlaps(part)) == 1
  }
}

test "all through the year, the season can be read, the map keeps its size and signs stay in place" {
  set_time_limit(1920s)
  tab = open_still_map(1280, 800, is_touched: each(false, true))
  var maps = Map<(Int, Int), BoundingBox>()

  // The last is a Harvest that has a score as well as a count.
  for (season, minutes) in [("Spring", 0), ("Harvest", 5), ("Drought", 4), ("Harvest", 7)] {
    enlarge_each_minute(tab, minutes)
    tab.set_frame_rate(10)
    expect tab.is_visible(season)
      and tab.count(css(".held")) == (if season == "Drought" { 7 } else { 0 })
    for (width, height) in windows_for_signs[..] + [(1280, 800)] {
      tab.resize(width, height)
      show_all(tab)
      map = tab.bounding_box(css("canvas"))
      expect maps.get_or_insert((width, height), map) == map
      expect_year_in_sight(tab)
      expect_signs_in_place(tab)
    }
  }
}
