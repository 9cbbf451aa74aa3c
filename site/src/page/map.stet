// The map, which can be dragged, pinched and scrolled.
import browser
import extra/gestures
import extra/zoomable/buttons { Buttons }
import ../traffic/river
import ./camera
import ./lens { max_scale }
import ./pointer
import ./screen
import ./signs { DockSign, NarrowsSign }

pub view RiverMap() {
  live scale = camera.lens.zoom.scale

  <section class="map">
    <div
      class="chart"
      class.distant={camera.lens.is_distant()}
      on.pointerdown={pointer.press(event)}
      on.pointermove={pointer.move(event)}
      on.pointerup={pointer.lift(event)}
      on.pointercancel={pointer.cancel(event)}
      on.wheel.prevent={camera.move(gestures.wheel(event, always_zooms: true))}
    >
      <canvas
        role="img"
        aria-label="A map of a branching river, on which towboats push rafts of colored barges"
        tabindex="0"
        on.mount={screen.draw_on(element)}
        on.keydown={move_by_key(event)}
      ></canvas>
      if camera.lens.is_measured() {
        for dock in river.docks { <DockSign dock={dock}/> }
        for site in river.narrows { <NarrowsSign site={site}/> }
      }
    </div>
    <Buttons
      can_zoom_in={@scale < max_scale}
      can_zoom_out={@scale > 1.0}
      on.zoom={camera.zoom_by(value)}
    />
    if screen.has_gpu == false { <p class="no-gpu">"This page needs WebGPU."</p> }
  </section>
}

fn move_by_key(event: KeyEvent) {
  camera.move(gestures.key(event, camera.lens.width, camera.lens.height) else return)
}
