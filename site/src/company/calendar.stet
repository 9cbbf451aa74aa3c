// The river's year: its three seasons, and the dock that's its market.
import ../rules/tally { tally }
import ../rules/tow { Site }
import ../traffic/boat { ticks_per_second }
import ../traffic/river { is_dock, site_named }

pub table Season | title: Str {
  spring         | "Spring"
  harvest        | "Harvest"
  drought        | "Drought"
}

pub const season_ticks = 4 * 60 * ticks_per_second

type Dock = Site where is_dock(it)

const market_docks: List<Dock> = [
  "Port Amber", "Mint Creek", "Rosebank", "Marigold", "Fern Hollow", "Heather Falls", "Cornflower",
].map(name => Dock(site_named(name)))

// `ticks` counts from the opening of the page.
pub data Calendar { ticks: Int = 0 } where ticks >= 0

pub fn Calendar.next(self) -> Calendar { Calendar { ticks: tally(@ticks, 1) } }

// The first year is 0.
pub fn Calendar.year(self) -> Int { @ticks / (3 * season_ticks) }

pub fn Calendar.season(self) -> Season {
  spec minute = @ticks / 1200 % 12
  claim (result == :spring) == (minute < 4) and (result == :drought) == (minute >= 8)

  match @ticks / season_ticks % 3 {
    0 => :spring
    1 => :harvest
    else => :drought
  }
}

// This is rounded up, so a season begins with all of its four minutes.
pub fn Calendar.seconds_left(self) -> Int {
  (season_ticks - @ticks % season_ticks).ceil_div(ticks_per_second)
}

// The market is marked from the start of Spring until Harvest ends.
pub fn Calendar.open_market(self) -> Site? {
  if @season() == :drought { none } else { @market() }
}

pub fn Calendar.market(self) -> Site {
  claim is_dock(result)

  market_docks[@year() % market_docks.size]
}
