// The bar above the map, with the company's figures and the pace.
import ./game { Pace }

pub view TopBar() {
  <header class="top-bar">
    <h1>"Rafts of Barges"</h1>
    <dl class="figures">
      <Figure label="Waiting" count={game.world.company.traffic.moored_count()}/>
      <Figure label="In tow" count={game.world.company.traffic.towed_count()}/>
      <Figure label="Delivered" count={game.world.company.traffic.ledger.delivered}/>
      <Figure label="Tolls" count={game.world.company.tolls()}/>
    </dl>
    <div class="segmented" role="group" aria-label="Pace">
      for pace in Pace.all {
        <button class="small" aria-pressed={game.pace == pace} on.click={game.set_pace(pace)}>
          {pace.label}
        </button>
      }
    </div>
  </header>
}

view Figure(label: Str, count: Int) {
  <div><dt>{label}</dt><dd>{count.with_commas()}</dd></div>
}
