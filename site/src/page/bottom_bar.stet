// The bar below the map. It lists the towboats, and says what's going on or what to do next.
import ../traffic/company { boat_names }
import ../traffic/river { places }
import ./camera
import ./game
import ./news
import ./signs { Swatch }
import ./sketch

// The towboat whose button the pointer is on.
pub var hovered: Text? = none

// A button that's removed doesn't hear the pointer leave, and its boat's name will be used again.
task forget_retired {
  run while @hovered is some(name) and game.world.company.traffic.find_boat(name) is none

  @hovered = none
}

pub view BottomBar() {
  live names = game.world.company.traffic.boats.map(boat => boat.name)

  <footer class="bottom-bar">
    <div class="boats" role="group" aria-label="Towboats">
      for name in @names { <BoatButton name={name}/> }
      <span class="muted">
        {(boat_names.size - @names.size).with_noun("spare boat", "spare boats")}
      </span>
    </div>
    <p class="news">
      if sketch.start is some(dock) {
        "Choose the dock at the other end of the run from {places[dock].name}."
      } else if camera.followed is some(name) {
        <BoatNews name={name}/>
      } else {
        "Barges wear the color of the dock that they're bound for. "
        <strong>"Drag from dock to dock"</strong>" to draw a run, and "
        <strong>"press ▲"</strong>" to enlarge a lock or a bend."
      }
    </p>
  </footer>
}

view BoatButton(name: Str) {
  live ends = game.world.company.traffic.ends_of(name)

  (first, last) = @ends else return

  <button
    class="small ghost"
    aria-label="Follow {name}"
    aria-pressed={camera.followed == name}
    data-tip="{places[first].name} to {places[last].name}"
    on.click={if camera.followed == name { camera.zoom_by(0.0) } else { camera.follow(name) }}
    on.pointerenter={@hovered = name}
    on.pointerleave={@hovered = none}
  >
    <span class="ends"><Swatch dock={first}/><Swatch dock={last}/></span>{name}
  </button>
}

view BoatNews(name: Str) {
  traffic = game.world.company.traffic
  index = traffic.find_boat(name) else return

  <span>{news.describe(traffic.boats[index], traffic.ledger.tows[index])}</span>
  if traffic.boats[index].is_retiring {
    <span class="muted">"She'll retire once her raft is delivered."</span>
  } else {
    <button class="link" on.click={game.retire(name)}>"Retire {name}"</button>
  }
}
