import shading { vec2 }
import test_tabs { open_tab, wait }
import ./looking { is_land, is_water, open_river, paint_of }
import ./scene/layout { mooring, shed_berth }
import ./traffic/company { Company }
import ./traffic/river { docks, site_named }

with test_tabs

test "the river runs through fields to the sea" {
  set_time_limit(120s)
  window = open_river()
  window.draw()
  expect is_water(window.color(vec2(1795, 745))) and is_water(window.color(vec2(2100, 1100)))
  expect is_land(window.color(vec2(1400, 600))) and is_land(window.color(vec2(100, 800)))
}

test "a browser that has no GPU is told so" {
  tab = open_tab("/")
  wait(1s)
  expect tab.is_visible("This page needs WebGPU.")
}

test "each dock wears its color, and its tiers are as long as the barges that wait there" {
  set_time_limit(120s)
  window = open_river()
  window.draw()
  for dock in docks { expect paint_of(window.color(shed_berth(dock).at)) == dock }

  cornflower = site_named("Cornflower")
  fleet = Company(1).traffic.ledger.fleets[cornflower]
  for dock in docks.filter(other => other != cornflower) {
    waiting = fleet.count(barge => barge.dock == dock)
    expect paint_of(window.color(mooring(cornflower, dock, waiting - 1).at)) == dock
    expect is_water(window.color(mooring(cornflower, dock, waiting).at))
  }
}
