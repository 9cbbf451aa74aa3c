// The bar below the map, which says what to do next.
import ../traffic/river { places }
import ./sketch

pub view BottomBar() {
  <footer class="bottom-bar">
    <p class="news">
      if sketch.start is some(dock) {
        "Choose the dock at the other end of the run from {places[dock].name}."
      } else {
        "Barges wear the color of the dock that they're bound for. "
        <strong>"Drag from dock to dock"</strong>" to draw a run, and "
        <strong>"press ▲"</strong>" to enlarge a lock or a bend."
      }
    </p>
  </footer>
}
