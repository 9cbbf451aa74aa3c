import shading { direction, vec2 }
import test_tabs { BrowserTab, TestColor, css, wait }
import ../company/calendar { Season }
import ../rules/tow { Site }
import ../scene/layout { dock_center, mooring }
import ../testing/driving {
  RiverWindow, draw_still, enlarge_each_minute, open_river, open_still_map, run_for,
}
import ../testing/looking { paint_of }
import ../testing/reading { delivered_in, tolls_in }
import ../traffic/river { docks, site_named }

with test_tabs

fn year_in(tab: BrowserTab) -> List<Text> { tab.texts(css(".year dt, .year dd")) }

fn marked_in(tab: BrowserTab) -> List<Text> { tab.texts(css(".sign.market strong:has(.star)")) }

test "the seasons follow each other by the river's time, and each is announced" {
  set_time_limit(1920s)
  tab = open_still_map(900, 700)
  wait(3s)
  expect year_in(tab) == ["Spring", "4:00 left", "Market", "Port Amber"]
  expect marked_in(tab) == ["Port Amber"]
  expect tab.count(css(".toast")) == 0

  run_for(tab, 237)
  expect year_in(tab) == ["Spring", "0:03 left", "Market", "Port Amber"]
  run_for(tab, 3)
  expect year_in(tab) == ["Harvest", "4:00 left", "Market", "Port Amber", "0 of 240"]
  expect marked_in(tab) == ["Port Amber"]
  expect tab.is_visible("Harvest: deliver 240 barges to Port Amber to earn 500 tolls.")

  run_for(tab, 240)
  expect year_in(tab)
    == ["Drought", "4:00 left", "Market", "Port Amber", "Markets filled", "0 of 1"]
  expect marked_in(tab) == []
  expect tab.is_visible("Drought: locks and bends take no more than 3×3 until they're dredged.")

  run_for(tab, 240)
  expect year_in(tab) == ["Spring", "4:00 left", "Market", "Mint Creek", "Markets filled", "0 of 1"]
  expect marked_in(tab) == ["Mint Creek"]
  expect tab.is_visible("Spring: locks and bends have their built size. The market is Mint Creek.")
}

fn count_in(tab: BrowserTab) -> Int? { tab.texts(css(".year .count"))[0].cut(' ').0.to_int() }

test "a market that's filled says so and pays, and is in the score once Harvest ends" {
  set_time_limit(1920s)
  tab = open_still_map(1280, 800)
  for name in [
    "Cornflower", "Rosebank", "Mint Creek", "Fern Hollow", "Heather Falls", "Marigold",
    "Chalk Bluff",
  ] {
    for dock in [name, "Port Amber"] { tab.press_in(dock, "enter") }
  }

  enlarge_each_minute(tab, 4)
  message = "The market at Port Amber is filled, and pays 500 tolls."
  spent = 230 + (delivered_in(tab) else never) - (tolls_in(tab) else never)
  var seconds = 0
  while (count_in(tab) else never) < 240 {
    expect not tab.is_visible(message)
    run_for(tab, 12)
    seconds += 12
  }

  expect tab.is_visible(message) and not tab.is_visible("Markets filled")
  expect tolls_in(tab) == 230 + (delivered_in(tab) else never) - spent + 500
  run_for(tab, 240 - seconds)
  expect year_in(tab)
    == ["Drought", "4:00 left", "Market", "Port Amber", "Markets filled", "1 of 1"]
}

// The docks that have a ring of beads in their own color.
fn ringed_in(window: RiverWindow) -> List<Site> {
  docks.filter(dock => {
    arc = List.filled_by(12, step => dock_center(dock) + direction(2.6 + F32(step) * 0.05) * 124)
    arc.count(at => paint_of(window.color(at)) == dock) >= 2
  })
}

// The season that a field looks to be in, however dark it is.
fn look_of(field: TestColor) -> Season {
  if field.g > field.r + 10 { return :spring }
  if field.r * 10 > field.b * 16 { :harvest } else { :drought }
}

test "the land turns with the year, barges keep their colors, and the market is ringed until Drought" {
  set_time_limit(1920s)
  window = open_river()
  window.tab.click("Pause")
  (cornflower, fields) =
    (site_named("Cornflower"), [vec2(1450, 600), vec2(1500, 1050), vec2(620, 300)])
  for (seconds, season, ringed) in [
    (0, Season.spring, "Port Amber"),
    (300, :harvest, "Port Amber"),
    (240, :drought, ""),
    (240, :spring, "Mint Creek"),
  ] {
    run_for(window.tab, seconds)
    draw_still(window.tab)
    expect ringed_in(window).map(dock => places[dock].name).join(" and ") == ringed
    expect fields.map(at => look_of(window.color(at))) == List.filled(3, season)
    for dock in docks.filter(other => other != cornflower) {
      expect paint_of(window.color(mooring(cornflower, dock, 1).at)) == dock
    }
  }
}

test "at 900×700, the pace buttons share their row with the year" {
  set_time_limit(480s)
  tab = open_still_map(900, 700)
  (pace, year) = (tab.bounding_box(css(".segmented")), tab.bounding_box(css(".year")))
  expect pace.y <= year.y and year.y + year.height <= pace.y + pace.height
}
