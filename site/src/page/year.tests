import test_tabs { BrowserTab, css, wait }
import ../looking { is_within, open_still_map, run_for }

with test_tabs

fn year_in(tab: BrowserTab) -> List<Text> { tab.texts(css(".year dt, .year dd")) }

test "the seasons follow each other by the river's time, and each is announced" {
  set_time_limit(480s)
  tab = open_still_map(900, 700)
  wait(3s)
  expect year_in(tab) == ["Spring", "4:00 left", "Market", "Port Amber"]
  expect tab.count(css(".toast")) == 0

  run_for(tab, 237)
  expect year_in(tab) == ["Spring", "0:03 left", "Market", "Port Amber"]
  run_for(tab, 3)
  expect year_in(tab) == ["Harvest", "4:00 left", "Market", "Port Amber"]
  expect tab.is_visible("Harvest: deliver 240 barges to Port Amber to earn 500 tolls.")

  run_for(tab, 240)
  expect year_in(tab) == ["Drought", "4:00 left", "Market", "Port Amber"]
  expect tab.is_visible("Drought: locks and bends take no more than 3×3 until they're dredged.")

  run_for(tab, 240)
  expect year_in(tab) == ["Spring", "4:00 left", "Market", "Mint Creek"]
  expect tab.is_visible("Spring: locks and bends have their built size. The market is Mint Creek.")
}

test "at 900×700, the pace buttons share their row with the year" {
  set_time_limit(480s)
  tab = open_still_map(900, 700)
  (pace, year) = (tab.bounding_box(css(".segmented")), tab.bounding_box(css(".year")))
  expect pace.y <= year.y and year.y + year.height <= pace.y + pace.height
}
