// The harvest markets: how this year's is going, and how many have been filled.
import ../rules/tally { tally }

// This many deliveries in one Harvest fill its market, which then pays the prize.
pub const market_size = 240
pub const market_prize = 500

// `count` is this year's deliveries, and `prizes` is the tolls that all of the markets have paid.
pub type Markets { pub readonly count: Int = 0, pub readonly prizes: Int = 0 }
  claim @count >= 0 and @prizes >= 0 and @prizes % 500 == 0

pub fn Markets.new() -> Markets { Markets {} }

pub fn Markets.is_filled(self) -> Bool { @count >= market_size }

pub fn Markets.filled(self) -> Int { @prizes / market_prize }

pub fn Markets.begin_year(edit self) { @count = 0 }

pub fn Markets.receive(edit self, deliveries: Int) {
  require deliveries >= 0

  was_filled = @is_filled()
  @count = tally(@count, deliveries)
  if @is_filled() and not was_filled { @prizes = tally(@prizes, market_prize) }
}
