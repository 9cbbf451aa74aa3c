// The part of the top bar that shows the season and the market.
import ../traffic/river { places }
import ./game
import ./signs { Swatch }

pub view Year() {
  live season = game.world.company.calendar.season()
  live seconds = game.world.company.calendar.seconds_left()
  live market = game.world.company.calendar.market()

  <dl class="year">
    <div class="season {@season.name}">
      <dt>{@season.title}</dt>
      <dd>"{@seconds / 60}:{(@seconds % 60).zero_pad(2)} left"</dd>
    </div>
    <div class="market">
      <dt>"Market"</dt>
      <dd><Swatch dock={@market}/>{places[@market].name}</dd>
    </div>
  </dl>
}
