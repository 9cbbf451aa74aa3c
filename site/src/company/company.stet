// The watcher's towing company. It has a fixed number of towboats, earns a toll for each barge that
// it delivers and a prize for each market that it fills, and spends the tolls on locks, bends and
// grain.
import ../rules/ledger { differ_only_at }
import ../rules/sections { Gauge, is_smaller, next_gauge }
import ../rules/tally { tally }
import ../rules/tow { Site }
import ../traffic/boat { ticks_per_second }
import ../traffic/loading { free_moorings, moorings_left }
import ../traffic/river { is_narrows, run_between, site_named }
import ../traffic/traffic { Traffic }
import ../traffic/works { Work }
import ./calendar { Calendar }
import ./market { Markets }

pub const boat_names: List<Text> = [
  "Ada", "Bess", "Cora", "Dot", "Edith", "Flo", "Greta", "Hattie", "Ida", "June", "Kit", "Lottie",
  "Mae", "Nell",
]

const first_tolls = 230
const first_crop_size = 560

// A bumper crop offers a barge to a random tier on each of this many ticks. A full tier gets none.
// If it has then loaded fewer than `least_crop`, it loads the rest as room appears.
const crop_ticks = 30 * ticks_per_second
pub const least_crop = 100
pub const bumper_crop_price = 100

// In Harvest, an extra barge is loaded for the market this often.
const market_loading_ticks = ticks_per_second / 2

// Cornflower is left out, for the watcher to connect.
const first_runs = [
  ("Heather Falls", "Poppy Landing"),
  ("Port Amber", "Chalk Bluff"),
  ("Fern Hollow", "Marigold"),
  ("Rosebank", "Poppy Landing"),
  ("Mint Creek", "Poppy Landing"),
  ("Marigold", "Port Amber"),
  ("Poppy Landing", "Heather Falls"),
]

// The river has been at work for this long when the page opens, so rafts are already under way.
const head_start_seconds = 27

pub type Refusal =
  | no_boat_left
  | not_two_docks
  | full_size
  | not_held
  | nothing_to_undo
  | crop_still_loading
  | short_of_room(free_moorings: Int)
  | too_dear(price: Int)

// What's left of the latest bumper crop. It's loading until both of these are 0.
data Crop { ticks_left: Size = 0, barges_owed: Size = 0 }

// An enlargement or a dredging can be undone for this long.
const undo_ticks = 15 * ticks_per_second

pub data Purchase { site: Site, work: Work, paid: Int, bought_at: Calendar, room_before: Gauge }

// The waiting barges are counted this often, and this many of the latest counts are kept.
const census_seconds = 10
pub const census_size = 48

pub type Company {
  pub readonly traffic: Traffic,
  pub readonly calendar: Calendar = Calendar {},
  pub readonly markets: Markets = Markets(),
  pub readonly census: List<Int> = [],
  pub readonly undoable: Purchase? = none,
  spent: Int = 0,
  crop: Crop = Crop {},
}
  claim 0 <= @spent <= first_tolls + @traffic.ledger.delivered + @markets.prizes
  // No year's market has paid twice, and this year's hasn't paid unless it's been filled.
  claim @markets.prizes <= 500 * (@calendar.year() + (if @markets.count >= 240 { 1 } else { 0 }))
  claim if @calendar.season() == :spring { @markets.count == 0 }
  claim @traffic.works.is_drought == (@calendar.season() == :drought)
  // What can be undone has been paid for, and is still there to take back.
  claim if @undoable is some(purchase) {
    0 < purchase.paid <= @spent and is_narrows(purchase.site) and match purchase.work {
      :enlargement(from) =>
        price(from) == purchase.paid and @traffic.works.built[purchase.site] == next_gauge(from)
      :dredging => @traffic.works.dredged.has(purchase.site)
        and @traffic.works.built[purchase.site] is :wide | :full
    }
  }

pub fn Company.new(seed: Int) -> Company {
  var company = Company { traffic: Traffic(seed) }
  for _ in 0..first_crop_size { company.traffic.load_at_random() }
  for index, (from, to) in first_runs {
    company.traffic.add_run(boat_names[index], site_named(from), site_named(to))
  }

  // The year doesn't begin until the page opens.
  for _ in 0..head_start_seconds * ticks_per_second {
    company.traffic.tick()
    company.keep_census()
  }

  company
}

pub fn Company.tick(edit self) {
  claim never panics except [tally]
  claim every index in 0..@traffic.boats.size {
    any earlier in 0..old @traffic.boats.size {
      @traffic.has_moved_on(index, old @traffic, earlier)
    }
  }

  claim @calendar.ticks == old @calendar.ticks + 1

  // No season takes away anything that's been built, and outside a Drought all of it is in use. A
  // place has more only while a raft that started before an Undo is in it.
  claim @traffic.works.built == old @traffic.works.built
  claim @calendar.season() == :drought or every site, built in @traffic.works.built {
    @traffic.ledger.room[site] == built
      or (is_smaller(built, @traffic.ledger.room[site]) and @traffic.has_raft_in(site))
  }

  // Undo is offered for 15 seconds, or until the season changes.
  claim @undoable == (if (old self).keeps_offer_until(@calendar) { old @undoable } else { none })

  // Dredging lasts until the Drought ends.
  claim if @calendar.season() == :drought {
    @traffic.works.dredged == old @traffic.works.dredged
  } else {
    @traffic.works.dredged.size == 0
  }

  // The market counts just what's delivered there during Harvest.
  spec received = old @traffic.ledger.received
  claim @markets.count == match @calendar.season() {
    :spring => 0
    :harvest => old @markets.count
      + @traffic.ledger.received[@calendar.market()]
      - received[@calendar.market()]
    :drought => old @markets.count
  }

  // Each delivery earns one toll, the market's 240th earns 500 more, and time costs none.
  claim @tolls() - (old self).tolls()
    == @traffic.ledger.delivered
      - old @traffic.ledger.delivered
      + @markets.prizes
      - old @markets.prizes
  claim @markets.prizes - old @markets.prizes
    == (if old @markets.count < 240 <= @markets.count { 500 } else { 0 })

  // A crop never owes a barge less unless one was loaded. After its 30 seconds, it waits only for
  // room.
  spec owed = old @crop.barges_owed
  claim 0 <= owed - @crop.barges_owed <= @traffic.ledger.launched - old @traffic.ledger.launched
  claim @crop.ticks_left == max(old @crop.ticks_left - 1, 0)
  claim if old @crop.ticks_left == 0 and @crop.barges_owed > 0 {
    @crop.barges_owed < owed or moorings_left(@traffic.ledger) <= 0
  }

  @turn_calendar()
  if @calendar.season() == :harvest { @work_for_market() } else { @traffic.tick() }
  @load_crop()
  prove @traffic.has_ticked(old @traffic)
  @keep_census()
}

spec fn Company.keeps_offer_until(self, later: Calendar) -> Bool {
  @undoable is some(purchase)
    and later.ticks - purchase.bought_at.ticks < 300
    and later.season() == @calendar.season()
}

fn Company.turn_calendar(edit self) {
  claim @crop == old @crop and @traffic.ledger.has_same_totals(old @traffic.ledger)
  claim @calendar.ticks == old @calendar.ticks + 1
  claim @undoable == (if (old self).keeps_offer_until(@calendar) { old @undoable } else { none })
  claim @traffic.boats == old @traffic.boats and @traffic.ledger.tows == old @traffic.ledger.tows
  claim @markets.count == (if @calendar.season() == :spring { 0 } else { old @markets.count })
  claim @markets.prizes == old @markets.prizes

  season = @calendar.season()
  @calendar = @calendar.next()
  has_lapsed =
    @undoable is some(purchase) and @calendar.ticks - purchase.bought_at.ticks >= undo_ticks
  if has_lapsed or @calendar.season() != season { @undoable = none }
  match @calendar.season() {
    :spring if @traffic.works.is_drought => {
      @markets.begin_year()
      @traffic.end_drought()
    }
    :drought => @traffic.begin_drought()
    else => {}
  }
}

// A tick of the traffic, in Harvest.
fn Company.work_for_market(edit self) {
  proved require @calendar.season() == :harvest
  spec dock = (old @calendar).market()
  claim @markets.count - old @markets.count
    == @traffic.ledger.received[dock] - (old @traffic.ledger.received)[dock]
  claim @crop == old @crop and @traffic.ledger.launched >= old @traffic.ledger.launched
  claim @markets.prizes - old @markets.prizes
    == (if old @markets.count < 240 <= @markets.count { 500 } else { 0 })
  claim @traffic.has_ticked(old @traffic) and identical(@traffic.works, old @traffic.works)
  claim @calendar == old @calendar and @undoable == old @undoable

  market = @calendar.market()
  received = @traffic.ledger.received[market]
  @traffic.tick()
  @markets.receive(@traffic.ledger.received[market] - received)
  if @calendar.ticks % market_loading_ticks == 0 { @traffic.load_for(market) }
}

// Only the barges that are loaded here count toward the crop, and after its 30 seconds it loads no
// more than it owes.
fn Company.load_crop(edit self) {
  spec target = old @traffic.ledger.launched + old @crop.barges_owed
  claim @crop.barges_owed == max(target - @traffic.ledger.launched, 0)
  claim @traffic.has_only_loaded(old @traffic)
  claim @leaves_year_alone(old self) and @undoable == old @undoable
  claim @crop.ticks_left == max(old @crop.ticks_left - 1, 0)
  claim if old @crop.ticks_left == 0 { @traffic.ledger.launched <= target }
  claim @traffic.ledger.launched >= old @traffic.ledger.launched
    and @traffic.ledger.received == old @traffic.ledger.received
  claim if old @crop.ticks_left == 0 and @crop.barges_owed > 0 {
    @crop.barges_owed < old @crop.barges_owed or moorings_left(@traffic.ledger) <= 0
  }

  launched = @traffic.ledger.launched
  if @crop.ticks_left > 0 {
    @crop.ticks_left -= 1
    @traffic.load_at_random()
  } else if @crop.barges_owed > 0 {
    @traffic.top_up()
  }

  if @traffic.ledger.launched > launched and @crop.barges_owed > 0 { @crop.barges_owed -= 1 }
}

fn Company.keep_census(edit self) {
  if @traffic.ticks % (census_seconds * ticks_per_second) != 0 { return }
  @census.push(@traffic.moored_count())
  if @census.size > census_size { _ = @census.remove(0) }
}

pub fn Company.tolls(self) -> Int {
  claim result >= 0

  tally(tally(@traffic.ledger.delivered, first_tolls), @markets.prizes) - @spent
}

// How many markets have been either filled or missed.
pub fn Company.markets_settled(self) -> Int {
  claim result >= @markets.filled()

  @calendar.year() + (if @calendar.season() == :drought or @markets.is_filled() { 1 } else { 0 })
}

// An order never moves a tow, or interrupts what its boat is doing. Only a tick does that.
pub spec fn Company.leaves_tows_alone(self, before: Company) -> Bool {
  @traffic.boats.size >= before.traffic.boats.size and every index, boat in before.traffic.boats {
    @traffic.boats[index].phase == boat.phase
      and @traffic.ledger.tows[index] == before.traffic.ledger.tows[index]
  }
}

// Nor does an order turn the calendar, or count toward a market.
spec fn Company.leaves_year_alone(self, before: Company) -> Bool {
  @calendar == before.calendar and @markets == before.markets
}

spec fn Company.is_spare(self, name: Str) -> Bool {
  every boat in @traffic.boats { boat.name != name }
}

// Puts a spare towboat on a run between two docks, and returns its name.
pub fn Company.draw_run(edit self, from: Site, to: Site) -> Text fails Refusal {
  claim never panics except [tally]
  claim @leaves_tows_alone(old self) and @leaves_year_alone(old self)
  claim @tolls() == (old self).tolls() and @crop == old @crop
  claim identical(@traffic.works, old @traffic.works) and @undoable == old @undoable
  claim succeeds
    == (run_between(from, to) is not none and any name in boat_names { (old self).is_spare(name) })
  claim if succeeds {
    (old self).is_spare(result)
      and @traffic.boats.last()?.name == result
      and @traffic.ledger.tows.last()?.route == run_between(from, to)
  } else {
    identical(self, old self)
  }

  if run_between(from, to) is none { fail Refusal.not_two_docks }
  name = boat_names.first_where(name => @traffic.boats.all(boat => boat.name != name))
    else fail Refusal.no_boat_left
  @traffic.add_run(name, from, to)
  name
}

pub fn Company.retire(edit self, name: Str) {
  claim never panics except [tally]
  claim @leaves_tows_alone(old self) and @leaves_year_alone(old self)
  claim @tolls() == (old self).tolls() and @crop == old @crop
  claim identical(@traffic.works, old @traffic.works) and @undoable == old @undoable

  @traffic.retire(@traffic.find_boat(name) else return)
}

// What it costs to enlarge a lock or a bend that has this gauge.
pub table price(gauge: Gauge) -> Int? {
  :small  => 20
  :medium => 30
  :wide   => 50
  :full   => none
}

pub fn Company.enlarge(edit self, site: Site) fails Refusal {
  claim never panics except [tally]
  claim @leaves_tows_alone(old self) and @leaves_year_alone(old self)
  claim @crop == old @crop and @traffic.works.dredged == old @traffic.works.dredged
  spec gauge = (old @traffic.works.built).get(site) else Gauge.full
  claim succeeds == (price(gauge) is some(due) and due <= (old self).tolls())
  claim if succeeds {
    price(gauge) == (old self).tolls() - @tolls()
      and @traffic.works.built[site] == next_gauge(gauge)
      and differ_only_at(site, @traffic.works.built, old @traffic.works.built)
      and @offers_to_undo(site, :enlargement(gauge), old self)
  } else {
    identical(self, old self)
  }

  if not is_narrows(site) { fail Refusal.full_size }
  from = @traffic.works.built[site]
  cost = price(from) else fail Refusal.full_size
  @pay(cost)
  @undoable = @purchase(site, :enlargement(from), cost)
  @traffic.enlarge(site)
}

fn Company.purchase(self, site: Site, work: Work, paid: Int) -> Purchase {
  Purchase { site, work, paid, bought_at: @calendar, room_before: @traffic.ledger.room[site] }
}

// Whether Undo is freshly offered for this work, and for just the tolls spent since `before`.
spec fn Company.offers_to_undo(self, site: Site, work: Work, before: Company) -> Bool {
  @undoable is some(purchase)
    and purchase.site == site
    and purchase.work == work
    and purchase.paid == before.tolls() - @tolls()
    and purchase.bought_at == @calendar
}

const first_dredging_price = 100

// The price doubles with each dredging in this Drought.
pub fn Company.dredging_price(self) -> Int {
  claim result == 100 * 2.pow(@traffic.works.dredged.size)

  var cost = first_dredging_price
  for _ in 0..@traffic.works.dredged.size { cost = tally(cost, cost) }

  cost
}

pub fn Company.dredge(edit self, site: Site) fails Refusal {
  claim never panics except [tally]
  claim @leaves_tows_alone(old self) and @leaves_year_alone(old self)
  claim @crop == old @crop and @traffic.works.built == old @traffic.works.built
  spec works = old @traffic.works
  spec due = 100 * 2.pow(works.dredged.size)
  claim succeeds == (works.is_held(site) and due <= (old self).tolls())
  claim if succeeds {
    @tolls() == (old self).tolls() - due
      and @offers_to_undo(site, :dredging, old self)
      and @traffic.works.allowed(site) == works.built[site]
      // It has more only if it was keeping that for a raft that started before an Undo.
      and (@traffic.ledger.room[site] == works.built[site]
        or (@traffic.ledger.room[site] == (old @traffic.ledger.room)[site]
          and is_smaller(works.built[site], @traffic.ledger.room[site])))
      and @traffic.works.dredged.size == works.dredged.size + 1
      and every other: Site {
        @traffic.works.dredged.has(other) == (other == site or works.dredged.has(other))
      }
  } else {
    identical(self, old self)
  }

  if not @traffic.works.is_held(site) { fail Refusal.not_held }
  cost = @dredging_price()
  @pay(cost)
  @undoable = @purchase(site, :dredging, cost)
  @traffic.dredge(site)
}

// Takes back the latest enlargement or dredging, and returns it.
pub fn Company.undo(edit self) -> Purchase fails Refusal {
  claim never panics except [tally]
  claim @leaves_tows_alone(old self) and @leaves_year_alone(old self) and @crop == old @crop
  claim succeeds == (old @undoable is not none) and @undoable is none
  spec works = old @traffic.works
  claim if succeeds {
    result == old @undoable
      and @tolls() == (old self).tolls() + result.paid
      and differ_only_at(result.site, @traffic.ledger.room, old @traffic.ledger.room)
  } else {
    identical(self, old self)
  }

  claim if succeeds {
    match result.work {
      :enlargement(from) => @traffic.works.built[result.site] == from
        and differ_only_at(result.site, @traffic.works.built, works.built)
        and @traffic.works.dredged == works.dredged
      :dredging => @traffic.works.is_held(result.site)
        and @traffic.works.built == works.built
        and @traffic.works.dredged.size == works.dredged.size - 1
        and every other: Site {
          other == result.site or @traffic.works.dredged.has(other) == works.dredged.has(other)
        }
    }
  }

  purchase = @undoable.take() else fail Refusal.nothing_to_undo
  @spent -= purchase.paid
  room_before = if purchase.bought_at == @calendar { purchase.room_before } else { none }
  @traffic.undo(purchase.site, purchase.work, room_before: room_before)
  purchase
}

// Whatever is bought can be undone, and nobody gains or loses by that.
pub proof fn undo_is_no_bargain(before: Company, site: Site, is_dredging: Bool) {
  claim if after_buying(before, site, is_dredging) is some(bought) {
    after_undoing(bought) is some(after)
      and after.tolls() == before.tolls()
      and after.traffic.works.built == before.traffic.works.built
      and after.traffic.works.dredged == before.traffic.works.dredged
      and after_undoing(after) is none
  }
}

spec fn after_buying(before: Company, site: Site, is_dredging: Bool) -> Company? {
  var company = before
  if is_dredging {
    company.dredge(site) catch Refusal(_) { return none }
  } else {
    company.enlarge(site) catch Refusal(_) { return none }
  }

  company
}

spec fn after_undoing(before: Company) -> Company? {
  var company = before
  _ = company.undo() catch Refusal(_) { return none }
  company
}

pub fn Company.buy_bumper_crop(edit self) fails Refusal {
  claim never panics except [tally]
  claim @leaves_tows_alone(old self) and @leaves_year_alone(old self)
  claim identical(@traffic.works, old @traffic.works) and @undoable == old @undoable
  spec room = moorings_left(old @traffic.ledger)
  spec tolls = (old self).tolls()
  spec is_loading = old @crop.ticks_left > 0 or old @crop.barges_owed > 0
  claim succeeds == (not is_loading and room >= 100 and tolls >= 100)
  claim if is_loading {
    fails :crop_still_loading
  } else if room < 100 {
    fails :short_of_room(count) and count == room
  } else if tolls < 100 {
    fails :too_dear(asked) and asked == 100
  }

  claim if succeeds {
    @tolls() == tolls - 100 and @crop == Crop { ticks_left: 600, barges_owed: 100 }
  } else {
    identical(self, old self)
  }

  if @crop != Crop {} { fail Refusal.crop_still_loading }
  free = free_moorings(@traffic.ledger)
  if free < least_crop { fail Refusal.short_of_room(free) }
  @pay(bumper_crop_price)
  @crop = Crop { ticks_left: crop_ticks, barges_owed: least_crop }
}

fn Company.pay(edit self, cost: Int) fails Refusal {
  require cost >= 0

  if cost > @tolls() { fail Refusal.too_dear(cost) }
  @spent += cost
}
