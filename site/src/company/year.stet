// What the seasons do to the company: Harvest's market, and the Drought's hold on its works.
part of company

// In Harvest, an extra barge is loaded for the market this often.
const market_loading_ticks = ticks_per_second / 2

// How many markets have been either filled or missed.
pub fn Company.markets_settled(self) -> Int {
  claim result >= @markets.filled()

  @calendar.year() + (if @calendar.season() == :drought or @markets.is_filled() { 1 } else { 0 })
}

// ## The rules of a tick

// No season takes away anything that's been built, and outside a Drought all of it is in use. A
// place has more only while a raft that started before an Undo is in it.
spec fn Company.keeps_what_was_built(self, before: Company) -> Bool {
  @traffic.works.built == before.traffic.works.built
    and (@calendar.season() == :drought or every site, built in @traffic.works.built {
      @traffic.ledger.room[site] == built
        or (is_smaller(built, @traffic.ledger.room[site]) and @traffic.has_raft_in(site))
    })
}

// Dredging lasts until the Drought ends.
spec fn Company.keeps_dredging_until_spring(self, before: Company) -> Bool {
  if @calendar.season() == :drought {
    @traffic.works.dredged == before.traffic.works.dredged
  } else {
    @traffic.works.dredged.size == 0
  }
}

// The market counts just what's delivered there during Harvest, and pays 500 for the 240th.
spec fn Company.has_kept_market(self, before: Company) -> Bool {
  dock = @calendar.market()
  count = match @calendar.season() {
    :spring => 0
    :harvest =>
      before.markets.count + @traffic.ledger.received[dock] - before.traffic.ledger.received[dock]
    :drought => before.markets.count
  }

  prize = if before.markets.count < 240 <= @markets.count { 500 } else { 0 }
  @markets.count == count and @markets.prizes - before.markets.prizes == prize
}

// ## The steps of a tick

fn Company.turn_calendar(edit self) {
  claim @has_only_turned_calendar(old self)

  season = @calendar.season()
  @calendar = @calendar.next()
  is_too_late = @undoable is some(purchase) and purchase.has_lapsed_by(@calendar)
  if is_too_late or @calendar.season() != season { @undoable = none }
  match @calendar.season() {
    :spring if @traffic.works.is_drought => {
      @markets.begin_year()
      @traffic.end_drought()
    }
    :drought => @traffic.begin_drought()
    else => {}
  }
}

// A tick of the traffic, in Harvest.
fn Company.work_for_market(edit self) {
  proved require @calendar.season() == :harvest
  claim @has_only_worked_for_market(old self)

  market = @calendar.market()
  received = @traffic.ledger.received[market]
  @traffic.tick()
  @markets.receive(@traffic.ledger.received[market] - received)
  if @calendar.ticks % market_loading_ticks == 0 { @traffic.load_for(market) }
}
