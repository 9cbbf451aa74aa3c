// What the mouse and fingers do on the map. A drag from a dock draws a run, and any other pans.
import shading { Vec2 }
import extra/gestures
import ../rules/tow { Site }
import ../scene/layout { dock_at }
import ./camera
import ./game
import ./sketch

var pointers = gestures.Pointers()

// A dock's sign sets this just before the press reaches the map.
var pressed_dock: Site? = none

fn on_map(event: PointerEvent) -> Vec2 { camera.lens.to_map(event.x, event.y) }

pub fn press_sign(dock: Site) { @pressed_dock = dock }

pub fn press(event: PointerEvent) {
  dock = @pressed_dock.take() else dock_at(on_map(event))
  if event.button != 0 { return }
  @pointers.press(event)
  if @pointers.count() > 1 {
    if sketch.is_dragging { sketch.cancel() }
  } else if dock is some(chosen) {
    sketch.press(chosen)
  }
}

pub fn move(event: PointerEvent) {
  sketch.point_at(on_map(event))
  if @pointers.move(event) is some(motion) and not sketch.is_dragging { camera.move(motion) }
}

pub fn lift(event: PointerEvent) {
  is_tap = @pointers.lift(event)
  if sketch.is_dragging {
    sketch.release(on_map(event), is_tap)
  } else if is_tap {
    sketch.cancel()
    if game.world.towboat_near(on_map(event)) is some(name) { camera.follow(name) }
  }
}

pub fn cancel(event: PointerEvent) {
  @pointers.cancel(event)
  sketch.cancel()
}
