import test_tabs { BrowserTab, css, wait }
import ../scene/course { site_pose }
import ../testing/driving {
  RiverWindow, draw_still, open_river, open_still_map, press_sign, run_at_normal_pace, run_until,
  show_all,
}
import ../testing/looking { is_land, is_water, shows_towboat }
import ../testing/reading { is_within, offer_on, tolls_in }
import ../traffic/river { site_named }

with test_tabs

fn undo() -> Text { css(".undo") }

fn undo_offer_in(tab: BrowserTab) -> Text? { tab.texts(undo()).first() }

// Whether Otter Bend's channel reaches this far from midstream, after two seconds more.
fn is_open_at(window: RiverWindow, across: F32) -> Bool {
  wait(1750ms)
  draw_still(window.tab)
  not is_land(window.color(site_pose(site_named("Otter Bend")).moved(0, across).at))
}

test "Undo gives back an enlargement's tolls, and the river goes on as if it were untouched" {
  set_time_limit(960s)
  window = open_river(width: 1280, height: 800)
  tab = window.tab
  tab.click("Pause")
  expect tolls_in(tab) == 230 and undo_offer_in(tab) is none
  press_sign(tab, "Otter Bend")
  expect tolls_in(tab) == 210 and undo_offer_in(tab) == "Undo Otter Bend 20 tolls"
  expect is_open_at(window, 17)

  tab.click("Undo Otter Bend 20 tolls")
  expect tolls_in(tab) == 230 and undo_offer_in(tab) is none
  expect offer_on("Otter Bend", tab) == "2×3 ▲ 20"
  expect tab.is_visible("Otter Bend's enlargement is undone, and 20 tolls are back.")
  expect not is_open_at(window, 17)
  for _, towboat in window.world.scene.towboats { expect shows_towboat(towboat, window) }

  run_until(tab, 120)
  figures = tab.texts(css(".figures dd"))
  expect tab.is_visible("2:00 left")
    and [figures[0], figures[2], figures[3]] == ["469", "160", "390"]
}

test "a double click undoes one enlargement of three, and the tugs come back" {
  set_time_limit(480s)
  window = open_river(width: 1280, height: 800)
  tab = window.tab
  tugs = window.world.scene.tugs.filter(tug => tug.site == site_named("Otter Bend"))
  tab.click("Pause")
  press_sign(tab, "Otter Bend", times: 3)
  expect tolls_in(tab) == 130 and tab.is_visible("5×6 each way") and is_open_at(window, 36)
  expect tugs.count(tug => is_water(window.color(tug.glide.pose.at))) == 2

  tab.double_click(undo())
  expect tolls_in(tab) == 180 and undo_offer_in(tab) is none
  expect offer_on("Otter Bend", tab) == "5×3 ▲ 50" and not is_open_at(window, 36)
  expect tugs.count(tug => is_water(window.color(tug.glide.pose.at))) == 0
  expect tab.texts(css("[aria-pressed='true']")) == ["Pause"] and tab.is_disabled("Show all")
}

test "Undo takes back just the latest enlargement, after a run, a crop and a refusal" {
  set_time_limit(480s)
  tab = open_still_map(1280, 800)
  for name in ["Otter Bend", "Devil's Elbow"] { press_sign(tab, name) }
  tab.drag("Cornflower", "Port Amber")
  for _ in 0..2 { tab.click("Bumper crop") }
  expect tolls_in(tab) == 90 and tab.is_visible("The last crop is still loading.")
  expect undo_offer_in(tab) == "Undo Devil's Elbow 20 tolls"

  tab.click(undo())
  expect tolls_in(tab) == 110 and offer_on("Devil's Elbow", tab) == "2×3 ▲ 20"
  expect offer_on("Otter Bend", tab) == "3×3 ▲ 30" and tab.is_visible("Follow Hattie")
  tab.click("Bumper crop")
  expect tab.is_visible("The last crop is still loading.")
}

test "Undo stays on offer through a pause" {
  set_time_limit(480s)
  tab = open_still_map(1280, 800)
  press_sign(tab, "Otter Bend")
  run_until(tab, 14)
  tab.set_frame_rate(4)
  wait(1m)
  expect tolls_in(tab) == 230
  tab.click(undo())
  expect tolls_in(tab) == 250
}

test "Undo is offered for 15 seconds of the river's time, at any pace" {
  set_time_limit(480s)
  (pace, time) = each(("1×", 15s), ("3×", 5s))
  tab = open_still_map(1280, 800)
  press_sign(tab, "Otter Bend")
  tab.click(pace)
  wait(time - 200ms)
  expect undo_offer_in(tab) == "Undo Otter Bend 20 tolls"
  wait(300ms)
  expect undo_offer_in(tab) is none and offer_on("Otter Bend", tab) == "3×3 ▲ 30"
}

test "the offer of Undo goes as Harvest begins" {
  set_time_limit(960s)
  tab = open_still_map(1280, 800)
  run_until(tab, 235)
  press_sign(tab, "Otter Bend")
  run_at_normal_pace(tab, 4900ms)
  expect tab.is_visible("Spring") and undo_offer_in(tab) == "Undo Otter Bend 20 tolls"
  run_at_normal_pace(tab, 100ms)
  expect tab.is_visible("Harvest") and undo_offer_in(tab) is none
}

// ## In a Drought

fn open_in_drought(is_touched: Bool = false) -> BrowserTab {
  tab = open_still_map(1280, 800, is_touched: is_touched)
  run_until(tab, 8 * 60 + 2)
  expect tolls_in(tab) == 841
  tab
}

test "a dredging that's undone is held again, and costs what it did" {
  set_time_limit(1920s)
  tab = open_in_drought()
  for (name, left) in [("Otter Bend", 691), ("Mill Lock", 441)] {
    press_sign(tab, name, times: 3)
    expect tolls_in(tab) == left
  }

  tab.click("Undo Mill Lock 200 tolls")
  expect tolls_in(tab) == 641 and offer_on("Mill Lock", tab) == "3×3 Dredge 200"
  expect tab.is_visible("Mill Lock's dredging is undone, and 200 tolls are back.")
  expect offer_on("Otter Bend", tab) == "5×3 ▲ 50"
  press_sign(tab, "Mill Lock")
  expect tolls_in(tab) == 441 and offer_on("Mill Lock", tab) == "5×3 ▲ 50"
  expect undo_offer_in(tab) == "Undo Mill Lock 200 tolls"
}

test "an enlargement that's undone in a Drought frees a held place, and leaves a dredged one so" {
  set_time_limit(1920s)
  tab = open_in_drought()
  press_sign(tab, "Mill Lock", times: 2)
  expect tolls_in(tab) == 791 and tab.count(css(".held")) == 1
  tab.click(undo())
  expect tolls_in(tab) == 821 and tab.count(css(".held")) == 0
  expect offer_on("Mill Lock", tab) == "3×3 ▲ 30"
  press_sign(tab, "Mill Lock", times: 3)
  expect tolls_in(tab) == 641 and tab.is_visible("5×6 each way")
  tab.click(undo())
  expect tolls_in(tab) == 691 and offer_on("Mill Lock", tab) == "5×3 ▲ 50"
}

// ## Where it stands

// It's whole, in the top bar, and clear of all that's read or pressed there, and of any message.
fn expect_undo_in_the_clear(tab: BrowserTab) {
  button = tab.bounding_box(undo())
  expect is_within(button, tab.bounding_box(css(".top-bar")))
  expect tab.bounding_boxes(css(".undo > *")).all(part => is_within(part, button))
  others = tab.bounding_boxes(css(".top-bar :is(button:not(.undo), dl, .trend), .map, .toasts"))
  expect others.filter(other => other.overlaps(button)) == []
}

// Enlarges a place from a map of any size, where the first press may only bring up its price.
fn enlarge_by_key(tab: BrowserTab, name: Str) {
  tolls = tolls_in(tab)
  for _ in 0..2 {
    if tolls_in(tab) == tolls { tab.press_in("Enlarge {name}", "enter") }
  }

  wait(300ms)
}

test "Undo can be read and pressed beside a message or a followed boat, and the map keeps its size" {
  set_time_limit(1920s)
  is_touched = each(false, true)
  tab = open_in_drought(is_touched: is_touched)
  for index, (width, height) in [(390, 800), (900, 700), (1280, 800)] {
    tab.resize(width, height)
    show_all(tab)
    map = tab.bounding_box(css("canvas"))
    if index == 0 { enlarge_by_key(tab, "Mill Lock") }
    for is_following in [false, true] {
      enlarge_by_key(tab, "Mill Lock")
      if is_following { tab.press_in("Follow Ada", "enter") }
      expect tab.is_visible("Retire Ada") == is_following
      expect tab.is_visible(
        "Mill Lock is enlarged, but the Drought holds it to 3×3 until it's dredged."
      )
      expect undo_offer_in(tab) == "Undo Mill Lock 30 tolls"
        and tab.bounding_box(css("canvas")) == map
      expect_undo_in_the_clear(tab)
      if is_touched { tab.tap(undo()) } else { tab.click(undo()) }
      expect tolls_in(tab) == 821 and tab.bounding_box(css("canvas")) == map
    }
  }
}

test "from 390 pixels wide, Undo has room for the longest name, and Tab reaches it" {
  set_time_limit(480s)
  tab = open_still_map(1280, 800, is_touched: each(false, true))
  for width in [390, 430, 590, 760, 761, 800, 881, 1000, 1001, 1920] {
    tab.resize(width, 700)
    show_all(tab)
    (map, pace) = (tab.bounding_box(css("canvas")), tab.bounding_box(css(".segmented")))
    enlarge_by_key(tab, "Devil's Elbow")
    expect_undo_in_the_clear(tab)
    expect tab.bounding_box(css("canvas")) == map and tab.bounding_box(css(".segmented")) == pace
    if width > 1000 {
      expect not tab.bounding_box(undo()).overlaps(tab.bounding_box(css("h1")))
    }

    for _ in 0..30 {
      if not tab.is_focused(undo()) { tab.press("shift+tab") }
    }

    tab.press("enter")
    expect tolls_in(tab) == 230 and undo_offer_in(tab) is none
  }
}
