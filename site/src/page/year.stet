// The part of the top bar that shows the season and the market.
import ../company/market { market_prize, market_size }
import ../traffic/river { places }
import ./game
import ./swatch { MarketStar }

pub view Year() {
  live season = game.world.company.calendar.season()
  live seconds = game.world.company.calendar.seconds_left()
  live market = game.world.company.calendar.market()
  live markets = game.world.company.markets
  live has_score = game.world.company.calendar.year() > 0 or @season == :drought
  live settled = game.world.company.markets_settled()

  name = places[@market].name

  <dl class="year">
    <div class="season {@season.name}">
      <dt>{@season.title}</dt>
      <dd>"{@seconds / 60}:{(@seconds % 60).zero_pad(2)} left"</dd>
    </div>
    <div
      class="market"
      role="group"
      tabindex="0"
      aria-label="This year's market"
      data-tip="{market_size} deliveries to {name} during Harvest earn {market_prize} tolls"
    >
      <dt>"Market"</dt>
      <dd class="name"><MarketStar dock={@market}/>{name}</dd>
      if @season == :harvest { <dd class="count">"{@markets.count} of {market_size}"</dd> }
    </div>
    if @has_score {
      <div><dt>"Markets filled"</dt><dd>"{@markets.filled()} of {@settled}"</dd></div>
    }
  </dl>
}
