// What the mouse and fingers do on the map. A drag from a dock draws a run, and any other pans.
import page
import shading { Vec2 }
import extra/gestures
import ../rules/tow { Site }
import ../scene/layout { dock_at, dock_near }
import ../traffic/river { docks }
import ./camera
import ./game
import ./sketch

var pointers = gestures.Pointers()

fn on_map(event: PointerEvent) -> Vec2 { camera.lens.to_map(event.x, event.y) }

// A sign keeps its size as the map shrinks, so it may reach over another dock, or another sign.
fn sign_under(event: PointerEvent) -> Site? {
  docks.last_where(dock => {
    sign = page.rect("#dock-{dock}") else return false
    0.0 <= event.client_x - sign.x <= sign.width and 0.0 <= event.client_y - sign.y <= sign.height
  })
}

fn aim(event: PointerEvent) {
  if sketch.start is none { return }
  sketch.point_at(on_map(event), sign_under(event) else dock_near(on_map(event)))
}

pub fn press(event: PointerEvent) {
  if event.button != 0 { return }
  dock = sign_under(event) else dock_at(on_map(event))
  @pointers.press(event)
  if @pointers.count() > 1 {
    sketch.forget_press()
  } else if dock is some(chosen) {
    sketch.press(chosen)
  }
}

pub fn move(event: PointerEvent) {
  motion = @pointers.move(event)

  // A press stays on its dock for as long as it may be a tap.
  if sketch.is_pressing and motion is none { return }
  aim(event)
  if motion is some(drag) and not sketch.is_pressing { camera.move(drag) }
}

pub fn lift(event: PointerEvent) {
  is_tap = @pointers.lift(event)
  if sketch.is_pressing {
    if not is_tap { aim(event) }
    sketch.release(is_tap)
  } else if is_tap {
    sketch.cancel()
    if game.world.towboat_near(on_map(event)) is some(name) { camera.follow(name) }
  }
}

pub fn cancel(event: PointerEvent) {
  @pointers.cancel(event)
  sketch.cancel()
}
