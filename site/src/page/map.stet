// The map, which can be dragged, pinched and scrolled.
import browser
import page
import extra/gestures { Motion }
import extra/zoomable/buttons { Buttons }
import ../traffic/river
import ./camera
import ./lens { max_scale }
import ./press
import ./screen
import ./signs { DockSign, NarrowsSign }

pub view RiverMap() {
  live scale = camera.lens.zoom.scale

  <section class="map">
    <div
      class="chart"
      class.distant={camera.lens.is_distant()}
      on.pointerdown={press.land(event)}
      on.pointermove={press.move(event)}
      on.pointerup={press.lift(event)}
      on.pointercancel={press.interrupt(event)}
      on.focusin={show_focused_sign()}
      on.wheel.prevent={camera.move(gestures.wheel(event, always_zooms: true))}
    >
      <canvas
        role="img"
        aria-label="A map of a branching river, on which towboats push rafts of colored barges"
        tabindex="0"
        on.mount={screen.draw_on(element)}
        on.keydown={move_by_key(event)}
      ></canvas>
      if camera.lens.is_measured() {
        for dock in river.docks { <DockSign dock={dock}/> }
        for site in river.narrows { <NarrowsSign site={site}/> }
      }
    </div>
    <Buttons
      can_zoom_in={@scale < max_scale}
      can_zoom_out={@scale > 1.0}
      on.zoom={camera.zoom_by(value)}
    />
    if screen.has_gpu == false { <p class="no-gpu">"This page needs WebGPU."</p> }
  </section>
}

fn move_by_key(event: KeyEvent) {
  camera.move(gestures.key(event, camera.lens.width, camera.lens.height) else return)
}

// The browser can't scroll the map, so this pans it when Tab reaches a sign that's out of view.
fn show_focused_sign() {
  (some(sign), some(frame)) = (page.rect(".sign:focus-visible"), page.rect(".chart")) else return
  (spare_width, spare_height) = (frame.width - sign.width, frame.height - sign.height)
  (left, top) = (sign.x - frame.x, sign.y - frame.y)
  if 0.0 <= left <= spare_width and 0.0 <= top <= spare_height { return }
  (x, y) = (spare_width / 2.0, spare_height / 2.0)
  camera.move(Motion { x, y, dx: x - left, dy: y - top })
}
