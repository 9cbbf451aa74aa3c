import random
import test_tabs { BoundingBox, BrowserTab, css, wait }
import ../rules/tow { Site }
import ../scene/layout { dock_center, dock_radius }
import ../testing/driving {
  open_still_map, press_sign, run_at_normal_pace, run_for, run_until, show_all,
}
import ../testing/reading { is_within, messages_in, tolls_in }
import ../traffic/river { docks, narrows, places, site_named }
import ./lens { Lens }

with test_tabs

// With the whole map shown, this takes in a dock's basin and its buildings.
fn box_of(dock: Site, tab: BrowserTab) -> BoundingBox {
  map = tab.bounding_box(css("canvas"))
  lens = Lens { width: map.width, height: map.height }
  (left, top) = lens.to_canvas(dock_center(dock) - dock_radius)
  (right, bottom) = lens.to_canvas(dock_center(dock) + dock_radius)
  BoundingBox { x: map.x + left, y: map.y + top, width: right - left, height: bottom - top }
}

test "a run can be drawn from Rosebank while the last run's message is showing" {
  set_time_limit(480s)
  tab = open_still_map(1280, 800)
  tab.drag("Cornflower", "Port Amber")
  tab.drag("Marigold", "Mint Creek")
  wait(500ms)
  expect tab.is_visible("Ida now runs between Marigold and Mint Creek.")
  for message in tab.bounding_boxes(css(".toast")) {
    expect not message.overlaps(tab.bounding_box("Rosebank"))
    expect not message.overlaps(box_of(site_named("Rosebank"), tab))
  }

  tab.drag("Rosebank", "Fern Hollow")
  expect tab.is_visible("June now runs between Rosebank and Fern Hollow.")
}

fn expect_message_in_the_clear(tab: BrowserTab, text: Str) {
  wait(500ms)
  expect tab.is_visible(text)
  var in_use = tab.bounding_boxes(css("button:not(.sign, .toast *), .trend, .figures"))
  if tab.is_disabled("Show all") {
    in_use += tab.bounding_boxes(css(".sign")) + docks.map(dock => box_of(dock, tab))
  }

  for message in tab.bounding_boxes(css(".toasts, .toast")) {
    expect in_use.filter(box => box.overlaps(message)) == []
    expect is_within(message, tab.bounding_box(css("main")))
  }
}

// These take in each width at which the style sheet moves the message, and two low windows.
const windows_for_messages = [
  (1920, 1080), (1201, 800), (1001, 600), (900, 700), (761, 420), (667, 375), (390, 800),
]

test "with the whole map shown in any window, no message covers a dock, a sign or a control" {
  set_time_limit(480s)
  tab = open_still_map(1280, 800, is_touched: each(false, true))
  for name in ["Hattie", "Ida", "June", "Kit", "Lottie", "Mae", "Nell"] {
    for dock in ["Heather Falls", "Poppy Landing"] { tab.press_in(dock, "enter") }
    expect_message_in_the_clear(tab, "{name} now runs between Heather Falls and Poppy Landing.")
  }

  for (width, height) in windows_for_messages {
    tab.resize(width, height)
    show_all(tab)

    // This is a long message, and the second time there's a button to retire a boat.
    for _ in 0..2 {
      for dock in ["Marigold", "Cornflower"] { tab.press_in(dock, "enter") }
      expect_message_in_the_clear(
        tab,
        "Every towboat is at work. Retire one to free it for a new run.",
      )
      tab.press_in("Follow Hattie", "enter")
    }
  }

  wait(5s)
  expect tab.count(css(".toast")) == 0
}

test "the longest message covers no dock, sign or control, with or without a button to retire a boat" {
  set_time_limit(1920s)
  tab = open_still_map(1280, 800)
  tab.click("Enlarge Devil's Elbow")
  run_for(tab, 480)
  tab.set_frame_rate(10)
  wait(5s)
  tab.click("Enlarge Devil's Elbow")
  is_following = each(false, true)
  if is_following { tab.press_in("Follow Ada", "enter") }
  for (width, height) in windows_for_messages {
    tab.resize(width, height)
    if not is_following { show_all(tab) }
    expect_message_in_the_clear(
      tab,
      "Devil's Elbow is enlarged, but the Drought holds it to 3×3 until it's dredged.",
    )
  }
}

// ## What a message says, and for how long

fn held_message(name: Str) -> Text {
  "{name} is enlarged, but the Drought holds it to 3×3 until it's dredged."
}

test "no message comes back from behind Undo's, and Mill Lock isn't said to be held once it's dredged" {
  set_time_limit(1920s)
  tab = open_still_map(1280, 800)
  run_until(tab, 483)
  expect tab.is_visible("Drought: locks and bends take no more than 3×3 until they're dredged.")
  press_sign(tab, "Mill Lock", times: 2)
  tab.click(css(".undo"))
  tab.click("Dismiss")
  expect messages_in(tab) == []
  press_sign(tab, "Mill Lock")
  expect messages_in(tab) == [held_message("Mill Lock")]
  press_sign(tab, "Mill Lock")
  expect tab.has_text("Enlarge Mill Lock", "5×3") and messages_in(tab) == []
}

// This goes by the rest of the page. `asked` is the price on the last control that was pressed.
fn expect_true(message: Str, asked: Int, tab: BrowserTab) {
  if message.strip_prefix("You need ") is some(rest) {
    expect rest.cut(' ').0.to_int() == asked - (tolls_in(tab) else never)
    expect asked > (tolls_in(tab) else never)
  } else if message.cut_text(" is enlarged, but") is (name, some(_)) {
    expect tab.is_visible("Dredge {name}")
  } else if message.contains(" is undone") {
    expect not tab.texts(css(".undo em")).any(name => message.starts_with(name.trim()))
  }
}

type Step = press_sign | press_another_sign | undo | buy_crop | close | run

test "whatever is pressed, a message is true of its size or price, and none ever comes back" {
  set_time_limit(1920s)
  tab = open_still_map(1280, 800)
  if each(false, true) { run_until(tab, 483) }
  var rng = random.new(1), site = narrows[0], asked = 0, seen = Set<Text>()
  for _ in 0..120 {
    before = messages_in(tab)
    step = rng.choice(Step.all) else never
    if step == :press_another_sign { site = rng.choice(narrows) else never }
    match step {
      :press_sign | :press_another_sign => {
        asked = (tab.texts(css("#price-{site}")).first() else continue).to_int() else never
        press_sign(tab, places[site].name)
      }
      :undo => if tab.is_visible(css(".undo")) { tab.click(css(".undo")) }
      :buy_crop => {
        asked = 100
        tab.click("Bumper crop")
      }
      :close => if not before.is_empty() {
        tab.click("Dismiss")
        expect messages_in(tab) == []
      }
      :run => run_at_normal_pace(tab, 1s)
    }

    for message in messages_in(tab) {
      expect_true(message, asked, tab)
      seen.add(message)
    }
  }

  expect seen.keys().any(message => message.starts_with("You need"))
  expect seen.keys().any(message => message.contains("is undone"))
  expect seen.keys().any(message => message.contains("holds it")) == tab.is_visible("Drought")
}

test "a shortfall counts down with each delivery, and goes after five seconds or once it's made up" {
  set_time_limit(480s)
  tab = open_still_map(1280, 800)
  for name in ["High Lock", "Mill Lock"] { press_sign(tab, name, times: 3) }
  press_sign(tab, "Otter Bend")
  (control, price) = each(("Bumper crop", 100), ("Enlarge Tide Lock", 20))
  tab.click(control)
  tab.click("1×")
  for tenths in 1..60 {
    wait(100ms)
    due = price - (tolls_in(tab) else never)
    text = "You need {due.with_noun("more toll", "more tolls")}. Each delivery earns one."
    expect messages_in(tab) == (if due > 0 and tenths < 50 { [text] } else { List<Text>() })
  }

  expect (tolls_in(tab) else never) >= 20
}

test "a message that's said again has its five seconds again" {
  set_time_limit(480s)
  tab = open_still_map(1280, 800)
  for _ in 0..2 { tab.click("Bumper crop") }
  wait(3s)
  tab.click("Bumper crop")
  wait(4s)
  expect messages_in(tab) == ["The last crop is still loading."]
  wait(2s)
  expect messages_in(tab) == [] and tolls_in(tab) == 130
}

const undone_message = "Otter Bend's enlargement is undone, and 20 tolls are back."

test "Undo's message outlasts a purchase elsewhere, and goes with one at the same place" {
  set_time_limit(480s)
  tab = open_still_map(1280, 800)
  for control in ["Enlarge Otter Bend", css(".undo"), "Enlarge Mill Lock"] { tab.click(control) }
  expect messages_in(tab) == [undone_message]
  tab.click("Enlarge Otter Bend")
  expect messages_in(tab) == [] and tolls_in(tab) == 190
}

test "a message stays for as long as the mouse rests on it" {
  set_time_limit(480s)
  tab = open_still_map(1280, 800)
  for control in ["Enlarge Otter Bend", css(".undo")] { tab.click(control) }
  tab.hover(css(".toast"))
  wait(10s)
  expect messages_in(tab) == [undone_message]
  tab.hover(css("canvas"))
  wait(6s)
  expect messages_in(tab) == []
}
