// What the mouse and fingers do on the map. A drag from a dock draws a run, and any other pans.
import browser
import shading { Vec2 }
import extra/gestures
import ../rules/tow { Site }
import ../scene/layout { dock_at, dock_near, is_in_basin }
import ./camera
import ./game
import ./offer { offer_at }
import ./signposts { dock_sign_under, narrows_sign_under }
import ./sketch

type Tap = buy(Site) | choose(Site) | ride(Text) | call_off

var pointers = gestures.Pointers()

// What the latest press will do, if it turns out to be a tap.
var tap: Tap? = none

// The browser sends a sign a click even after a drag that has carried the sign along.
pub fn was_tap_on(site: Site) -> Bool { @tap == :buy(site) }

fn on_map(event: PointerEvent) -> Vec2 { camera.lens.to_map(event.x, event.y) }

fn aim(event: PointerEvent) {
  if sketch.start is none { return }
  sketch.point_at(on_map(event), dock_sign_under(event) else dock_near(on_map(event)))
}

pub fn press(event: PointerEvent) {
  if event.button != 0 { return }
  @pointers.press(event)
  if @pointers.count() > 1 { return forget_press() }
  sign = narrows_sign_under(event)
  dock = dock_sign_under(event) else dock_at(on_map(event))
  @tap = tap_at(event, sign, dock)
  if sign is none and dock is some(from) { sketch.press(from) }
}

fn tap_at(event: PointerEvent, sign: Site?, dock: Site?) -> Tap {
  if sign is some(site) and offer_at(game.world.company, site) is not none { return :buy(site) }

  tow = game.world.towboat_near(on_map(event))
  if dock is some(near) and (tow is none or comes_before_tows(near, event)) { return :choose(near) }
  :ride(tow else return :call_off)
}

// A dock's own parts do, and so does all that's near it when a run is waiting for its second dock.
fn comes_before_tows(dock: Site, event: PointerEvent) -> Bool {
  dock_sign_under(event) == dock
    or is_in_basin(dock, on_map(event))
    or (sketch.start is some(from) and from != dock)
}

// Two fingers on the screen give no order, even if one has missed the map.
pub fn press_anywhere(event: PointerEvent) {
  if browser.event_of(event.handle)?.as<browser.PointerEvent>()?.is_primary == false {
    forget_press()
  }
}

fn forget_press() {
  @tap = none
  sketch.forget_press()
}

pub fn move(event: PointerEvent) {
  motion = @pointers.move(event)

  // A press stays on its dock for as long as it may be a tap.
  if sketch.is_pressing and motion is none { return }
  aim(event)
  if motion is some(drag) and not sketch.is_pressing { camera.move(drag) }
}

pub fn lift(event: PointerEvent) {
  if not @pointers.lift(event) {
    @tap = none
    if sketch.is_pressing {
      aim(event)
      sketch.end_drag()
    }
  }

  match @tap else return {
    :buy(_) => {}  // The sign's click follows.
    :choose(dock) => sketch.choose(dock)
    :call_off => sketch.cancel()
    :ride(name) => {
      sketch.cancel()
      camera.follow(name)
    }
  }
}

pub fn cancel(event: PointerEvent) {
  @pointers.cancel(event)
  sketch.cancel()
}
