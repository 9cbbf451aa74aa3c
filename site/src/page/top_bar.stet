// The bar above the map, with the company's figures, the year and the pace.
import icons { Icon }
import ../company/census { census_size }
import ../company/company { bumper_crop_price }
import ../traffic/river { places }
import ./game { Pace }
import ./year { Year }

pub view TopBar() {
  <header class="top-bar">
    <div class="title"><h1>"Rafts of Barges"</h1><UndoButton/></div>
    <Trend/>
    <dl class="figures">
      <Figure label="Waiting" count={game.world.company.traffic.moored_count()}/>
      <Figure label="In tow" count={game.world.company.traffic.towed_count()}/>
      <Figure label="Delivered" count={game.world.company.traffic.ledger.delivered}/>
      <Figure label="Tolls" count={game.world.company.tolls()}/>
    </dl>
    <Year/>
    <button
      class="small ghost crop"
      aria-label="Bumper crop"
      data-tip="Fill the docks with barges, for {bumper_crop_price} tolls"
      on.click={game.buy_bumper_crop()}
    >
      <Icon name={icons.wheat}/><span class="wide-only">"Bumper crop"</span>
      <span class="price" class.affordable={bumper_crop_price <= game.world.company.tolls()}>
        {bumper_crop_price}
      </span>
    </button>
    <div class="segmented" role="group" aria-label="Pace">
      for pace in Pace.all {
        <button class="small" aria-pressed={game.pace == pace} on.click={game.set_pace(pace)}>
          {pace.label}
        </button>
      }
    </div>
  </header>
}

view UndoButton() {
  live undoable = game.world.company.undoable

  purchase = @undoable else return

  <button class="plain undo" on.click={game.undo()}>
    <strong>"Undo "</strong>
    <em>"{places[purchase.site].name} "</em>
    <span>"{purchase.paid} tolls"</span>
  </button>
}

view Figure(label: Str, count: Int) {
  <div><dt>{label}</dt><dd>{count.with_commas()}</dd></div>
}

// No more barges than this can be moored at once.
const trend_height = 720

// A small graph of the waiting barges, with the latest count at the right.
view Trend() {
  live census = game.world.company.census.counts

  <svg
    class="trend wide-only"
    role="img"
    tabindex="0"
    aria-label="Waiting barges over the last eight minutes"
    data-tip="Waiting barges over the last eight minutes"
    viewBox="1 0 {census_size - 1} {trend_height}"
    preserveAspectRatio="none"
  >
    <polygon points={area_under(@census)}/>
  </svg>
}

fn area_under(counts: [Int]) -> Text {
  left = census_size - counts.size + 1
  var points = "{census_size},{trend_height} {left},{trend_height}"
  for index, count in counts { points.add(" {left + index},{trend_height - count}") }

  points
}

expect area_under([500, 400, 20]) == "48,720 46,720 46,220 47,320 48,700"
