// The map, which can be dragged, pinched and scrolled.
import browser
import extra/gestures
import extra/zoomable/buttons { Buttons }
import ../traffic/river
import ./camera
import ./lens { max_scale }
import ./screen
import ./signs { DockSign, NarrowsSign }

pub view RiverMap() {
  var pointers = gestures.Pointers()
  live scale = camera.lens.zoom.scale

  <section class="map" on.wheel.prevent={camera.move(gestures.wheel(event, always_zooms: true))}>
    <canvas
      role="img"
      aria-label="A map of a branching river, on which towboats push rafts of colored barges"
      tabindex="0"
      on.mount={screen.draw_on(element)}
      on.keydown={
        if gestures.key(event, camera.lens.width, camera.lens.height) is some(motion) {
          camera.move(motion)
        }
      }
      on.pointerdown={if event.button == 0 { @pointers.press(event) }}
      on.pointermove={if @pointers.move(event) is some(motion) { camera.move(motion) }}
      on.pointerup={@pointers.lift(event)}
      on.pointercancel={@pointers.cancel(event)}
    ></canvas>
    if screen.has_gpu == false {
      <p class="no-gpu">"This page needs WebGPU."</p>
    } else if camera.lens.is_measured() {
      for dock in river.docks { <DockSign dock={dock}/> }
      for site in river.narrows { <NarrowsSign site={site}/> }
      <Buttons
        can_zoom_in={@scale < max_scale}
        can_zoom_out={@scale > 1.0}
        on.zoom={camera.zoom_by(value)}
      />
    }
  </section>
}
