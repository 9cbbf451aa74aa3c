import test_tabs { BrowserTab, css }
import ../scene/layout { dock_center }
import ../testing/driving { RiverWindow, open_river }
import ../testing/reading { boats_in }
import ../traffic/river { docks, places, site_named }

with test_tabs

test "a drag that ends on Poppy Landing's sign, beside Fern Hollow's quay, goes to Poppy Landing" {
  set_time_limit(480s)
  window = open_river()
  window.point_at(dock_center(site_named("Cornflower")))
  window.tab.pointer_down()
  window.tab.point_at("Poppy Landing", 12.0, 15.0)
  window.tab.pointer_up()
  expect window.tab.attribute("Follow Hattie", "data-tip") == "Poppy Landing to Cornflower"
}

// The docks of the run that has just been drawn, if any. Its boat is retired, to be used again.
fn take_new_run(edit window: RiverWindow) -> Set<Text> {
  if boats_in(window.tab) == 7 { return Set() }
  ends = window.tab.attribute("Follow Hattie", "data-tip") else panic("every boat has a tip")
  for button in ["Follow Hattie", "Retire Hattie", "Follow Hattie"] { window.tab.click(button) }
  window.skip_frames(1)
  Set.of(ends.split_text(" to ").list().map(name => "{name}"))
}

test "a drag that ends anywhere on a dock's sign goes to that dock, in a window of any size" {
  set_time_limit(1920s)
  var window = open_river()
  for (width, height) in [(1100, 700), (900, 620), (800, 420)] {
    window.tab.resize(width, height)
    window.skip_frames(1)
    for to in docks.map(dock => places[dock].name) {
      from = if to == "Chalk Bluff" { "Heather Falls" } else { "Chalk Bluff" }
      sign = window.tab.bounding_box(to)
      for share in [0.1, 0.9] {
        window.tab.hover(from)
        window.tab.pointer_down()
        window.tab.point_at(to, sign.width * share, sign.height * share)
        window.tab.pointer_up()
        expect take_new_run(edit window) == Set.of(["{from}", to])
      }
    }
  }
}

test "a drag from dock to dock draws that run, even if a third dock had been chosen" {
  set_time_limit(480s)
  window = open_river()
  window.tab.click("Rosebank")
  window.tab.drag("Marigold", "Mint Creek")
  expect window.tab.attribute("Follow Hattie", "data-tip") == "Marigold to Mint Creek"
}

const elsewhere = "Mint Creek"
const pressed_dock = "Chalk Bluff"
const far_dock = "Heather Falls"

// The ways in which a touch on `pressed_dock` can end.
type Gesture = tap | drag_to_far_dock | drag_to_nowhere | pinch | interruption

fn make(gesture: Gesture, tab: BrowserTab) {
  tab.finger_down(pressed_dock, 20.0, 10.0)
  match gesture {
    :tap => {}
    :drag_to_far_dock => tab.finger_move(far_dock, 20.0, 10.0)
    :drag_to_nowhere => tab.finger_move(css("canvas"), 725.0, 290.0)
    :pinch => {
      tab.finger_down(css("canvas"), 725.0, 290.0, finger: 2)
      tab.finger_up(finger: 2)
    }
    :interruption => return tab.cancel_touch()
  }

  tab.finger_up()
}

// The other end of the run from `pressed_dock` that the watcher has asked for.
table asked_for(gesture: Gesture, chosen: Str?) -> Str? {
  :drag_to_far_dock | _ => far_dock
  :tap              | _ => if chosen == pressed_dock { none } else { chosen }
  _                 | _ => none
}

test "whatever was chosen before, a touch on a dock draws just the run that was asked for" {
  set_time_limit(480s)
  var window = open_river()
  choices: List<Str?> = [none, pressed_dock, far_dock, elsewhere]
  for chosen in choices {
    for gesture in Gesture.all {
      window.tab.press_in(css("canvas"), "escape")
      if chosen is some(dock) { window.tab.tap(dock) }
      make(gesture, window.tab)
      ends = asked_for(gesture, chosen).map(dock => Set.of(["{dock}", "{pressed_dock}"]))
      expect (gesture, take_new_run(edit window)) == (gesture, ends else Set<Text>())
    }
  }
}
