// The bar below the map. It lists the towboats, and says what's going on or what to do next.
import browser
import icons { Icon }
import ../company/company { boat_names }
import ../traffic/river { places }
import ./camera
import ./game
import ./news
import ./sketch
import ./swatch { Swatch }

// The towboat whose button the pointer is on.
pub var hovered: Text? = none

// A button that's removed doesn't hear the pointer leave, and its boat's name will be used again.
task forget_retired {
  run while @hovered is some(name) and game.world.company.traffic.find_boat(name) is none

  @hovered = none
}

pub view BottomBar() {
  <footer class="bottom-bar">
    <BoatList/>
    <p class="news">
      if sketch.start is some(dock) {
        "Choose the dock at the other end of the run from {places[dock].name}."
      } else if camera.followed is some(name) {
        <BoatNews name={name}/>
      } else {
        "Barges wear the color of the dock that they're bound for. "
        <strong>"Drag from dock to dock"</strong>" to draw a run, and "
        <strong>"press ▲"</strong>" to enlarge a lock or a bend."
      }
    </p>
  </footer>
}

// It scrolls sideways, since wrapping would resize the map. An arrow lies over each end that has
// more beyond it. Tab skips those, and goes straight to the boats.
view BoatList() {
  live names = game.world.company.traffic.boats.map(boat => boat.name)
  var list: HTMLElement? = none
  var has_earlier = false
  var has_later = false

  fn measure() {
    row = @list else return
    @has_earlier = row.scroll_left > 1.0
    @has_later = row.scroll_left + 1.0 < F64(row.scroll_width - row.client_width)
  }

  fn watch(row: HTMLElement) {
    @list = row
    ResizeObserver(_ => measure()).observe(row)
    MutationObserver(_ => measure()).observe(row, child_list: true)
  }

  fn scroll(widths: F64) {
    if @list is some(row) { row.scroll_by(left: F64(row.client_width) * widths) }
  }

  <div class="boat-list" on.wheel={if @list is some(row) { row.scroll_by(left: event.dy) }}>
    <div
      class="boats"
      role="group"
      aria-label="Towboats"
      on.mount={watch(element)}
      on.scroll={measure()}
    >
      for name in @names { <BoatButton name={name}/> }
      <span class="muted">
        {(boat_names.size - @names.size).with_noun("spare boat", "spare boats")}
      </span>
    </div>
    if @has_earlier {
      <button
        class="plain earlier"
        aria-label="Earlier boats"
        tabindex="-1"
        on.click={scroll(-0.5)}
      >
        <Icon name={icons.chevron_left}/>
      </button>
    }
    if @has_later {
      <button class="plain later" aria-label="Later boats" tabindex="-1" on.click={scroll(0.5)}>
        <Icon name={icons.chevron_right}/>
      </button>
    }
  </div>
}

view BoatButton(name: Str) {
  live ends = game.world.company.traffic.ends_of(name)

  (first, last) = @ends else return

  <button
    class="small ghost"
    id="boat-{name}"
    aria-label="Follow {name}"
    aria-pressed={camera.followed == name}
    data-tip="{places[first].name} to {places[last].name}"
    on.click={if camera.followed == name { camera.show_all() } else { camera.follow(name) }}
    on.focus={Window.scroll_into_view("boat-{name}")}
    on.pointerenter={@hovered = name}
    on.pointerleave={@hovered = none}
  >
    <span class="ends"><Swatch dock={first}/><Swatch dock={last}/></span>{name}
  </button>
}

view BoatNews(name: Str) {
  traffic = game.world.company.traffic
  index = traffic.find_boat(name) else return

  <span>{news.describe(traffic.boats[index], traffic.ledger.tows[index])}</span>
  if traffic.boats[index].is_retiring {
    <span class="muted">"She'll retire once her raft is delivered."</span>
  } else {
    <button class="link" on.click={game.retire(name)}>"Retire {name}"</button>
  }
}
