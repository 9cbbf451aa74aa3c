// The watcher's towing company. It has a fixed number of towboats, earns a toll for each barge that
// it delivers and a prize for each market that it fills, and spends the tolls on locks, bends and
// grain. This file has its records, its tick and its tolls, and its parts have the orders.
import ../rules/ledger { Ledger, differ_only_at }
import ../rules/sections { Gauge, is_smaller, next_gauge }
import ../rules/tally { tally }
import ../rules/tow { Site }
import ../traffic/boat { ticks_per_second }
import ../traffic/loading { free_moorings, moorings_left }
import ../traffic/river { is_narrows, narrows, places, run_between, site_named }
import ../traffic/traffic { Traffic }
import ../traffic/works { Work }
import ./calendar { Calendar }
import ./census { Census }
import ./market { Markets }

part fleet, purchases, undo, crop, year, proofs/company

const first_tolls = 230
const first_crop_size = 560

// Cornflower is left out, for the watcher to connect.
const first_runs = [
  ("Heather Falls", "Poppy Landing"),
  ("Port Amber", "Chalk Bluff"),
  ("Fern Hollow", "Marigold"),
  ("Rosebank", "Poppy Landing"),
  ("Mint Creek", "Poppy Landing"),
  ("Marigold", "Port Amber"),
  ("Poppy Landing", "Heather Falls"),
]

// The river has been at work for this long when the page opens, so rafts are already under way.
const head_start_seconds = 27

pub type Refusal =
  | no_boat_left
  | not_two_docks
  | full_size
  | not_held
  | nothing_to_undo
  | crop_still_loading
  | short_of_room(free_moorings: Int)
  | too_dear(price: Int)

pub type Company {
  pub readonly traffic: Traffic,
  pub readonly calendar: Calendar = Calendar {},
  pub readonly markets: Markets = Markets(),
  pub readonly census: Census = Census(),
  pub readonly undoable: Purchase? = none,
  spent: Int = 0,
  crop: Crop = Crop {},
}
  claim 0 <= @spent <= first_tolls + @traffic.ledger.delivered + @markets.prizes
  // No year's market has paid twice, and this year's hasn't paid unless it's been filled.
  claim @markets.prizes <= 500 * (@calendar.year() + (if @markets.count >= 240 { 1 } else { 0 }))
  claim if @calendar.season() == :spring { @markets.count == 0 }
  claim @traffic.works.is_drought == (@calendar.season() == :drought)
  // What can be undone has been paid for, and is still there to take back.
  claim if @undoable is some(purchase) {
    0 < purchase.paid <= @spent and is_narrows(purchase.site) and match purchase.work {
      :enlargement(from) =>
        price(from) == purchase.paid and @traffic.works.built[purchase.site] == next_gauge(from)
      :dredging => @traffic.works.dredged.has(purchase.site)
        and @traffic.works.built[purchase.site] is :wide | :full
    }
  }

pub fn Company.new(seed: Int) -> Company {
  var company = Company { traffic: Traffic(seed) }
  for _ in 0..first_crop_size { company.traffic.load_at_random() }
  for index, (from, to) in first_runs {
    company.traffic.add_run(boat_names[index], site_named(from), site_named(to))
  }

  // The year doesn't begin until the page opens.
  for _ in 0..head_start_seconds * ticks_per_second {
    company.traffic.tick()
    company.census.follow(company.traffic)
  }

  company
}

// Each of these claims is a rule of the game, and is spelled out beside the code that it's about.
pub fn Company.tick(edit self) {
  claim never panics except [tally]
  claim @calendar.ticks == old @calendar.ticks + 1
  claim @traffic.has_moved_boats_on(old @traffic)
  claim @keeps_what_was_built(old self)
  claim @keeps_dredging_until_spring(old self)
  claim @has_kept_market(old self)
  claim @has_earned_tolls(old self)
  claim @offers_undo_while_it_lasts(old self)
  claim @crop.has_gone_on(old @crop, old @traffic.ledger, @traffic.ledger)

  @turn_calendar()
  if @calendar.season() == :harvest { @work_for_market() } else { @traffic.tick() }
  @crop.load(edit @traffic)
  prove @traffic.has_ticked(old @traffic)

  // That speaks of the list of narrows, and no other site ever changes its size.
  prove every site in 0..places.size { is_narrows(site) == narrows.has(site) }
  @census.follow(@traffic)
}

// ## Tolls

pub fn Company.tolls(self) -> Int {
  claim result >= 0

  tally(tally(@traffic.ledger.delivered, first_tolls), @markets.prizes) - @spent
}

// Each delivery earns one toll, a filled market earns its prize, and time costs none.
spec fn Company.has_earned_tolls(self, before: Company) -> Bool {
  deliveries = @traffic.ledger.delivered - before.traffic.ledger.delivered
  @tolls() - before.tolls() == deliveries + @markets.prizes - before.markets.prizes
}

fn Company.pay(edit self, cost: Int) fails Refusal {
  require cost >= 0

  if cost > @tolls() { fail Refusal.too_dear(cost) }
  @spent += cost
}

// ## What every order claims

// An order never moves a tow, or interrupts what its boat is doing. Only a tick does that.
pub spec fn Company.leaves_tows_alone(self, before: Company) -> Bool {
  @traffic.boats.size >= before.traffic.boats.size and every index, boat in before.traffic.boats {
    @traffic.boats[index].phase == boat.phase
      and @traffic.ledger.tows[index] == before.traffic.ledger.tows[index]
  }
}

// Nor does an order turn the calendar, or count toward a market.
spec fn Company.leaves_year_alone(self, before: Company) -> Bool {
  @calendar == before.calendar and @markets == before.markets
}
