import test_tabs { BrowserTab, css, wait }
import ../looking { is_within, open_still_map, show_all, tolls_in }
import ../traffic/river { narrows, places }

with test_tabs

// ## Prices

test "on a phone, the first tap on a lock's sign shows its price, and the second pays it" {
  set_time_limit(480s)
  tab = open_still_map(390, 800, is_touched: true)
  tab.tap("Enlarge High Lock")
  expect tolls_in(tab) == 230 and tab.is_enabled("Zoom out")
  expect is_within(tab.bounding_box("Enlarge High Lock"), tab.bounding_box(css("canvas")))
  expect tab.has_text("Enlarge High Lock", "2×3 ▲ 20")
  tab.tap("Enlarge High Lock")
  expect tolls_in(tab) == 210 and tab.has_text("Enlarge High Lock", "3×3")
}

type Press = mouse | finger | key

fn price_on(name: Str) -> Text { css("[aria-label=\"Enlarge {name}\"] .price") }

fn is_price_in_sight(tab: BrowserTab, name: Str) -> Bool {
  if not tab.is_visible(price_on(name)) { return false }
  price = tab.bounding_box(price_on(name))
  is_within(price, tab.bounding_box(css("canvas")))
    and not price.overlaps(tab.bounding_box(css(".zoomable-buttons")))
}

// Presses a sign near its top left corner, and returns the tolls that it took.
fn cost_of(press: Press, tab: BrowserTab, name: Str) -> Int? {
  (sign, before) = ("Enlarge {name}", try tolls_in(tab))
  match press {
    :mouse => {
      tab.point_at(sign, 20.0, 5.0)
      tab.pointer_down()
      tab.pointer_up()
    }
    :finger => {
      tab.finger_down(sign, 20.0, 5.0)
      tab.finger_up()
    }
    :key => tab.press_in(sign, "enter")
  }

  before - try tolls_in(tab)
}

fn expect_to_be_shown_then_sold(press: Press, tab: BrowserTab, name: Str, price: Int) {
  expect not is_price_in_sight(tab, name)
  expect cost_of(press, tab, name) == 0
  wait(1s)
  expect is_price_in_sight(tab, name)
  expect is_within(tab.bounding_box("Enlarge {name}"), tab.bounding_box(css("canvas")))
  expect cost_of(press, tab, name) == price
}

test "on a small map, any press on any sign shows its price before it buys, even from a boat" {
  set_time_limit(480s)
  (press, width, height) =
    each((Press.finger, 390, 800), (Press.mouse, 800, 420), (Press.key, 600, 600))
  tab = open_still_map(width, height, is_touched: press == :finger)
  for index, site in narrows {
    show_all(tab)
    if index == 0 { tab.click("Follow Cora") }
    expect_to_be_shown_then_sold(press, tab, places[site].name, 20)
  }
}

// Drags the map until the top left corner of a sign's price is at this point of the window.
fn drag_price_to(tab: BrowserTab, name: Str, x: F64, y: F64) {
  (price, map) = (tab.bounding_box(price_on(name)), tab.bounding_box(css("canvas")))
  tab.point_at(css("canvas"), price.x - 45.0, price.y - map.y)
  tab.pointer_down()
  tab.point_at(css("canvas"), x - 45.0, y - map.y)
  tab.pointer_up()
}

test "a price that's off the map's edge or under its buttons is brought into sight before it's paid" {
  set_time_limit(480s)
  press = each(Press.mouse, Press.finger)
  tab = open_still_map(1100, 700)
  for _ in 0..2 { tab.click("Zoom in") }
  (map, buttons) = (tab.bounding_box(css("canvas")), tab.bounding_box(css(".zoomable-buttons")))
  hiding_places = [
    (500.0, map.y + map.height, 20),
    (map.width - 15.0, 300.0, 30),
    (buttons.x + 5.0, buttons.y + 5.0, 50),
  ]

  for (x, y, price) in hiding_places {
    drag_price_to(tab, "Quarry Lock", x, y)
    expect_to_be_shown_then_sold(press, tab, "Quarry Lock", price)
  }
}

test "Enter buys nothing from a sign that has left the screen since it got the focus" {
  set_time_limit(480s)
  tab = open_still_map(1100, 700)
  tab.focus("Enlarge High Lock")
  tab.scroll_by(css("canvas"), 0.0, -1000.0)
  expect_to_be_shown_then_sold(:key, tab, "High Lock", 20)
}

test "the crop's button shows its price in any window" {
  set_time_limit(480s)
  tab = open_still_map(1280, 800, is_touched: each(false, true))
  for width in [320, 390, 600, 760, 900, 1280] {
    tab.resize(width, 700)
    expect tab.has_text("Bumper crop", "100")
    expect is_within(tab.bounding_box("Bumper crop"), tab.bounding_box(css("main")))
  }
}

// ## Where they stand

test "with the whole map on a phone, all 16 signs are whole, and none overlaps another" {
  set_time_limit(480s)
  tab = open_still_map(390, 800)
  signs = tab.bounding_boxes(css(".sign"))
  expect signs.size == 16
  expect signs.filter(sign => not is_within(sign, tab.bounding_box(css("canvas")))) == []
  expect signs.filter(sign => signs.count(other => other.overlaps(sign)) > 1) == []
}
