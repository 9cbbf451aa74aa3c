// What a press on the map does, whether it's by a mouse, a finger or a key.
//
// | It lands on                 | A tap                   | A drag      |
// | a sign that has an offer    | buys that               | pans        |
// | a dock                      | chooses it              | draws a run |
// | a tow that's beside a dock  | rides along with her    | draws a run |
// | any other tow               | rides along with her    | pans        |
// | anything else               | calls off a run's start | pans        |
//
// A second finger makes any press a pinch, which only looks around.
import browser
import shading { Vec2 }
import extra/gestures
import ../rules/tow { Site }
import ../scene/layout { dock_at, dock_center, dock_near, is_in_basin }
import ./camera
import ./game
import ./offer { Offer, offer_at }
import ./signposts { dock_sign_under, foot_of, narrows_sign_under, shows_price }
import ./sketch

type Tap = choose(Site) | ride(Text) | call_off

// What a pointer's press may yet do. That's settled as it lands, since a tow may move on.
data Press {
  // This is done as it's lifted, if it has gone nowhere.
  tap: Tap? = none,
  // A drag draws a run from this dock.
  dock: Site? = none,
  // The click that follows buys from this sign. The browser sends a sign a click even after a drag
  // that has carried it along, and by then this is none.
  sign: Site? = none,
}

var pointers = gestures.Pointers()
var current = Press {}

// What each sign offered as a pointer or a key went down on it. Those can be down at the same time.
var pressed_offers = Map<Site, Offer>()

// ## A mouse or a finger

fn on_map(event: PointerEvent) -> Vec2 { camera.lens.to_map(event.x, event.y) }

pub fn land(event: PointerEvent) {
  if event.button != 0 { return }
  @pointers.press(event)
  if @pointers.count() > 1 { return become_pinch() }
  @current = press_at(event)
  if @current.dock is some(dock) {
    sketch.start_at(sketch.start else dock)
    sketch.point_at(dock_center(dock), dock)
  }
}

fn press_at(event: PointerEvent) -> Press {
  sign = narrows_sign_under(event)
  if sign is some(site) and offer_at(game.world.company, site) is not none { return Press { sign } }
  dock = dock_sign_under(event) else dock_at(on_map(event))
  Press { tap: tap_at(event, dock), dock: if sign is none { dock } else { none } }
}

fn tap_at(event: PointerEvent, dock: Site?) -> Tap {
  tow = game.world.towboat_near(on_map(event))
  if dock is some(near) and (tow is none or comes_before_tows(near, event)) { return :choose(near) }
  :ride(tow else return :call_off)
}

// A dock's own parts do, and so does all that's near it when a run is waiting for its second dock.
fn comes_before_tows(dock: Site, event: PointerEvent) -> Bool {
  dock_sign_under(event) == dock
    or is_in_basin(dock, on_map(event))
    or (sketch.start is some(from) and from != dock)
}

// Two fingers on the screen give no order, even if one has missed the map.
pub fn land_anywhere(event: PointerEvent) {
  if browser.event_of(event.handle)?.as<browser.PointerEvent>()?.is_primary == false {
    become_pinch()
  }
}

// Another dock that was chosen before stays chosen.
fn become_pinch() {
  if sketch.start == @current.dock { sketch.cancel() }
  @current = Press {}
}

pub fn move(event: PointerEvent) {
  motion = @pointers.move(event)
  is_drawing = @current.dock is not none

  // A press stays on its dock for as long as it may be a tap.
  if is_drawing and motion is none { return }
  aim(event)
  if motion is some(drag) and not is_drawing { camera.move(drag) }
}

fn aim(event: PointerEvent) {
  if sketch.start is none { return }
  target = dock_sign_under(event) else dock_near(on_map(event))
  sketch.point_at(on_map(event), target)

  // A drag that leaves a dock starts the run there, whichever was chosen before.
  if @current.dock is some(from) and target != from { sketch.start_at(from) }
}

pub fn lift(event: PointerEvent) {
  if not @pointers.lift(event) { return end_drag(event) }
  match @current.tap else return {
    :choose(dock) => choose(dock)
    :call_off => call_off()
    :ride(name) => {
      call_off()
      camera.follow(name)
    }
  }
}

// A drag makes a run only if it ends on another dock.
fn end_drag(event: PointerEvent) {
  if @current.dock is not none {
    aim(event)
    if sketch.target is some(dock) { choose(dock) }
    sketch.cancel()
  }

  @current = Press {}
}

// The browser has taken the pointer away.
pub fn interrupt(event: PointerEvent) {
  @pointers.cancel(event)
  call_off()
}

// ## Drawing a run

// The map follows the pointer, so the only click to act on at a dock's sign is the keyboard's.
pub fn click_dock(dock: Site, event: PointerEvent) {
  if is_by_key(event) { choose(dock) }
}

fn is_by_key(click: PointerEvent) -> Bool { click.click_count == 0 }

// The first dock that's chosen starts a run, and the second draws it.
fn choose(dock: Site) {
  @current.dock = none
  if sketch.start is some(from) and from != dock {
    game.draw_run(from, dock)
    sketch.cancel()
  } else {
    sketch.start_at(dock)
    sketch.point_at(dock_center(dock), dock)
  }
}

pub fn call_off() {
  @current.dock = none
  sketch.cancel()
}

// ## Buying

// The click may come only as the pointer or the key is let go, and by then the offer may differ.
pub fn land_on_offer(offer: Offer) { @pressed_offers[offer.site] = offer }

pub fn click_offer(site: Site, event: PointerEvent) {
  offer = offer_at(game.world.company, site) else return
  has_changed = @pressed_offers.swap_remove(site) is some(pressed) and pressed != offer
  if not has_changed and (is_by_key(event) or @current.sign == site) { buy(offer) }
}

// If the price is hidden, the press only brings it into sight.
fn buy(offer: Offer) {
  site = offer.site
  if not shows_price(site) { return camera.close_in(foot_of(site)) }
  match offer.work {
    :enlargement(_) => game.enlarge(site)
    :dredging => game.dredge(site)
  }
}
