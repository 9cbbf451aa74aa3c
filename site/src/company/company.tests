import random
import ../rules/raft
import ../rules/tow { Barge }
import ../testing/orders { NarrowsNumber, Order, obey }
import ../traffic/boat { Boat }
import ../traffic/loading { free_moorings, tier_size }
import ../traffic/river { docks }

const tide_lock = site_named("Tide Lock")
const cornflower = site_named("Cornflower")

fn Company.run(edit self, seconds: Int) {
  for _ in 0..seconds * ticks_per_second { @tick() }
}

test "the page opens as a Spring begins, and that's the river as it was before it had seasons" {
  var company = Company(1)
  expect company.calendar.season() == :spring and company.calendar.seconds_left() == 240
  expect company.census.counts.size == 2
  company.run(120)
  expect company.calendar.seconds_left() == 120
  expect company.traffic.moored_count() == 469 and company.traffic.ledger.delivered == 160
  expect company.tolls() == 390
}

test "tolls pay for enlargements, until they run out or there's nothing left to enlarge" {
  var company = Company(1)
  tolls = company.tolls()
  for _ in 0..3 { company.enlarge(tide_lock) }
  expect company.enlarge(tide_lock) fails Refusal.full_size
  expect company.enlarge(cornflower) fails Refusal.full_size
  expect company.enlarge(places.size) fails Refusal.full_size
  for _ in 0..3 { company.enlarge(site_named("Mill Lock")) }
  company.enlarge(site_named("Otter Bend"))
  expect company.tolls() == tolls - 220
  expect company.enlarge(site_named("Otter Bend")) fails Refusal.too_dear(30)
  expect company.traffic.ledger.room[site_named("Otter Bend")] == :medium
}

test "a run needs two docks and a spare boat, and a retired boat becomes a spare" {
  var company = Company(1)
  expect company.draw_run(cornflower, cornflower) fails Refusal.not_two_docks
  expect company.draw_run(cornflower, tide_lock) fails Refusal.not_two_docks
  for _ in 0..7 { _ = company.draw_run(cornflower, docks[0]) }
  expect company.draw_run(cornflower, docks[0]) fails Refusal.no_boat_left
  company.retire("Kit")
  company.tick()
  expect company.draw_run(cornflower, docks[0]) == "Kit"
}

test "a bumper crop costs tolls, and adds to the fleets until it's all loaded" {
  var plain = Company(1), bumper = Company(1)
  bumper.buy_bumper_crop()
  expect bumper.tolls() == plain.tolls() - 100
  plain.run(30)
  bumper.run(30)
  expect bumper.traffic.ledger.launched > plain.traffic.ledger.launched + 150
  expect bumper.crop == Crop {}
}

test "a second crop costs nothing while the first is still loading" {
  var company = Company(1)
  expect company.tolls() == 230 and company.room() == 242
  company.buy_bumper_crop()
  expect company.tolls() == 130
  expect company.buy_bumper_crop() fails Refusal.crop_still_loading
  expect company.tolls() == 130
}

fn Company.room(self) -> Int { free_moorings(@traffic.ledger) }

test "a crop that has loaded its 100 ends at 30 seconds, and leaves no room for another" {
  var company = Company(1)
  company.buy_bumper_crop()
  for _ in 1..30 * ticks_per_second { company.tick() }
  expect company.buy_bumper_crop() fails Refusal.crop_still_loading
  company.tick()
  expect company.buy_bumper_crop() fails Refusal.short_of_room(_)
  company.run(1)
  expect company.tolls() == 153
  expect company.buy_bumper_crop() fails Refusal.short_of_room(23)
  expect company.tolls() == 153
}

// It has no boats.
fn company_with(room: Int, tolls: Int) -> Company {
  var company = Company { traffic: Traffic(1), spent: first_tolls - tolls }
  while company.traffic.moored_count() < 720 - room { company.traffic.load_at_random() }

  company
}

test "a crop needs 100 free moorings, and then 100 tolls" {
  var company = company_with(100, 100)
  company.buy_bumper_crop()
  expect company.tolls() == 0
  for tolls in [100, 99] {
    company = company_with(99, tolls)
    expect company.buy_bumper_crop() fails Refusal.short_of_room(99)
  }

  company = company_with(100, 99)
  expect company.buy_bumper_crop() fails Refusal.too_dear(100)
}

// Ticks, and returns how many more barges were loaded than would have been with no crop.
fn Company.tick_for_crop(edit self) -> Int {
  var everyday = Company { ..self, crop: Crop {} }
  everyday.tick()
  @tick()
  @traffic.ledger.launched - everyday.traffic.ledger.launched
}

test "a crop that runs out of room goes on as room appears, and ends at 100 barges of its own" {
  set_time_limit(480s)
  var company = company_with(100, 100), loaded = 0
  company.buy_bumper_crop()
  for _ in 0..300 * ticks_per_second { loaded += company.tick_for_crop() }
  expect company.room() == 0 and loaded < 100
  expect company.buy_bumper_crop() fails Refusal.crop_still_loading

  for dock in docks[1..] { _ = company.draw_run(dock, docks[0]) }
  for _ in 0..120 * ticks_per_second { loaded += company.tick_for_crop() }
  expect loaded == 100 and company.crop == Crop {} and company.room() > 0
}

fn Company.draw_more_runs(edit self) {
  runs = [
    ("Cornflower", "Port Amber"),
    ("Cornflower", "Mint Creek"),
    ("Rosebank", "Heather Falls"),
    ("Fern Hollow", "Mint Creek"),
    ("Marigold", "Chalk Bluff"),
    ("Rosebank", "Cornflower"),
    ("Port Amber", "Fern Hollow"),
  ]

  for (from, to) in runs { _ = @draw_run(site_named(from), site_named(to)) }
}

fn Company.enlarge_what_it_can(edit self) {
  for site in narrows.sorted_by(site => Int(@traffic.works.built[site])) {
    @enlarge(site) catch Refusal(_) { return }
  }
}

test "more runs and larger locks cut the waiting fleets by a third, by the second Spring's end" {
  set_time_limit(480s)
  var idle = Company(1), busy = Company(1)
  busy.draw_more_runs()
  for _ in 0..16 {
    busy.enlarge_what_it_can()
    busy.run(60)
    idle.run(60)
  }

  expect busy.traffic.moored_count() * 3 < idle.traffic.moored_count() * 2
  expect busy.census.counts.size == 48
    and busy.census.counts.sum() * 3 < idle.census.counts.sum() * 2
}

test "a lock or a bend that has no tow in it or beside it isn't said to hold any up" {
  set_time_limit(480s)
  var company = Company(1)
  company.draw_more_runs()
  for _ in 0..600 {
    company.run(1)
    for site in narrows.filter(site => company.traffic.queue_at(site) > 0) {
      expect company.traffic.ledger.tows.any(tow => (tow.site() - site).abs() <= 1)
    }
  }
}

// ## The market

const amber = site_named("Port Amber")

fn Company.run_until(edit self, minutes: Int, ticks: Int = 0) {
  while @calendar.ticks < minutes * 60 * ticks_per_second + ticks { @tick() }
}

test "left alone, the first market is missed by far, which costs nothing" {
  set_time_limit(480s)
  var company = Company(1)
  company.run_until(8, ticks: -1)
  expect company.markets_settled() == 0
  company.tick()
  expect 0 < company.markets.count < 120
  expect company.markets.filled() == 0 and company.markets_settled() == 1
  expect company.tolls() == 230 + company.traffic.ledger.delivered
  company.run_until(12)
  expect company.markets.count == 0 and company.markets_settled() == 1
}

fn Company.draw_runs_to_port(edit self) {
  names = [
    "Cornflower", "Rosebank", "Mint Creek", "Fern Hollow", "Heather Falls", "Marigold",
    "Chalk Bluff",
  ]

  for name in names { _ = @draw_run(site_named(name), amber) }
}

// This goes by the barges themselves, and not by the ledger's totals.
fn delivered_since(before: Traffic, now: Traffic) -> List<Barge> {
  before.ledger.tows
    .flat_map(tow => tow.raft.map(lashed => lashed.barge))
    .filter(barge => not now.ledger.afloat.has(barge))
}

test "runs to the port fill its market, which counts just its own Harvest deliveries and pays once" {
  set_time_limit(480s)
  var company = Company(1), count = 0, from_spring = 0, spring_barges = 0
  company.draw_runs_to_port()
  for tick in 1..=9 * 1200 {
    company.enlarge_what_it_can()
    before = copy company
    company.tick()
    delivered = delivered_since(before.traffic, company.traffic)
    if tick < 4 * 1200 { spring_barges = company.traffic.ledger.launched }
    var earned = delivered.size
    for barge in delivered.filter(barge => barge.dock == amber and 4 * 1200 <= tick < 8 * 1200) {
      count += 1
      if count == 240 { earned += 500 }
      if barge.id < spring_barges { from_spring += 1 }
    }

    expect company.markets.count == count and company.tolls() == before.tolls() + earned
    if tick % 20 == 0 { expect_moorings_suffice(company.traffic) }
  }

  expect count > 241 and from_spring > 0
  expect company.markets.filled() == 1 and company.markets_settled() == 1
}

// A boat takes one barge between two docks, and drops it as the calendar comes to this tick. Until
// then, the market has this count.
fn dropping_at(ticks: Int, from: Site, to: Site, bound_for: Site, count: Int = 0) -> Company {
  var traffic = Traffic(1)
  for _ in 0..5 { traffic.load_barge(from, bound_for) }
  traffic.add_run("Ada", from, to)
  if to != bound_for { traffic.add_run("Bess", bound_for, to) }
  while traffic.ledger.tows[0].raft.is_empty() { traffic.tick() }
  traffic.retire(0)
  var before = copy traffic
  while traffic.ends_of("Ada") is not none and not traffic.ledger.tows[0].raft.is_empty() {
    before = copy traffic
    traffic.tick()
  }

  var markets = Markets()
  markets.receive(count)
  var company = Company { traffic: before, calendar: Calendar { ticks: ticks - 1 }, markets }
  company.tick()
  company
}

test "a delivery counts from the first tick of Harvest to the last, and only at the market" {
  rosebank = site_named("Rosebank")
  for (ticks, count) in [(4780, 0), (4799, 0), (4800, 1), (4820, 1), (9599, 1), (9600, 0)] {
    company = dropping_at(ticks, rosebank, amber, amber)
    expect company.markets.count == count and company.tolls() == 231
  }

  elsewhere = dropping_at(4820, amber, rosebank, rosebank)
  expect elsewhere.markets.count == 0 and elsewhere.tolls() == 231
}

test "a barge that only changes boats at the market doesn't count" {
  (marigold, fern) = (site_named("Marigold"), site_named("Fern Hollow"))
  company = dropping_at((3 * 12 + 5) * 1200, cornflower, marigold, fern)
  expect company.calendar.market() == marigold
  expect company.traffic.ledger.fleets[marigold].last()?.dock == fern
    and company.traffic.towed_count() == 0
  expect company.markets.count == 0 and company.tolls() == 230
}

test "the 240th delivery earns 501 tolls, unless it comes after Harvest" {
  rosebank = site_named("Rosebank")
  expect dropping_at(9599, rosebank, amber, amber, count: 238).tolls() == 231
  expect dropping_at(9599, rosebank, amber, amber, count: 239).tolls() == 230 + 501
  expect dropping_at(9599, rosebank, amber, amber, count: 240).tolls() == 230 + 500 + 1
  for ticks in [9600, 9620] {
    late = dropping_at(ticks, rosebank, amber, amber, count: 239)
    expect late.tolls() == 231 and late.markets.filled() == 0 and late.markets_settled() == 1
  }
}

test "in Harvest alone, a barge is loaded for the market twice a second, wherever there's room" {
  for (minutes, extra) in [(2, 0), (4, 20), (8, 0), (16, 20)] {
    var company = Company { traffic: Traffic(1), calendar: Calendar { ticks: minutes * 1200 } }
    var loaded_at = List<Site>()
    for _ in 0..10 * ticks_per_second {
      var everyday = copy company.traffic
      everyday.tick()
      company.tick()
      barge = Barge { id: everyday.ledger.launched, dock: company.calendar.market() }
      loaded_at += docks.filter(dock => company.traffic.ledger.fleets[dock].has(barge))
      expect company.traffic.ledger.launched <= everyday.ledger.launched + 1
    }

    expect loaded_at.size == extra and Set.of(loaded_at).size >= extra / 4
  }

  // The last free mooring is found at once, and after that the barge is skipped.
  var traffic = Traffic(1)
  for _ in 0..80 { traffic.load_for(amber) }
  expect traffic.moored_count() == 80
  traffic.load_for(amber)
  expect traffic.moored_count() == 80
}

// ## Dredging

// The opening river with every lock and bend built to this size, some seconds before the second
// Drought, or after it has begun if that's negative.
pub fn before_drought(seconds: Int, gauge: Gauge, tolls: Int) -> Company {
  var company = Company(1)
  for site in narrows {
    while company.traffic.works.built[site] != gauge { company.traffic.enlarge(site) }
  }

  company.calendar = Calendar { ticks: (20 * 60 - seconds) * ticks_per_second - 1 }
  company.tick()

  // Both markets have been filled, and the tolls that aren't wanted have been spent.
  for _ in 0..2 {
    company.markets.begin_year()
    company.markets.receive(240)
  }

  company.spent = company.tolls() - tolls
  company
}

fn Company.held(self) -> List<Site> { narrows.filter(site => @traffic.works.is_held(site)) }

test "each dredging in a Drought costs twice the last, and Spring gives every size back for nothing" {
  set_time_limit(480s)
  var company = before_drought(0, :full, 750)
  expect company.held() == narrows and company.tolls() == 750
  for (name, left) in [("Tide Lock", 650), ("Devil's Elbow", 450), ("Quarry Lock", 50)] {
    company.dredge(site_named(name))
    expect company.tolls() == left and company.traffic.works.allowed(site_named(name)) == :full
  }

  expect company.held().size == 4 and company.dredging_price() == 800
  for site in company.held() { expect company.dredge(site) fails Refusal.too_dear(800) }

  for site in [tide_lock, cornflower, places.size] {
    expect company.dredge(site) fails Refusal.not_held
  }

  delivered = company.traffic.ledger.delivered
  company.run_until(24, ticks: -1)
  expect narrows.count(site => company.traffic.ledger.room[site] == :medium) == 4
  company.tick()
  expect narrows.all(site => company.traffic.ledger.room[site] == :full)
  expect company.tolls() == 50 + company.traffic.ledger.delivered - delivered
  expect company.dredge(site_named("Mill Lock")) fails Refusal.not_held
  company.run_until(32)
  expect company.held() == narrows and company.dredging_price() == 100
}

test "a place that's enlarged past 3×3 in a Drought is held, until it's dredged for good" {
  var company = before_drought(0, :medium, 180)
  high_lock = site_named("High Lock")
  expect company.dredge(high_lock) fails Refusal.not_held
  company.enlarge(high_lock)
  expect company.tolls() == 150 and company.traffic.ledger.room[high_lock] == :medium
  company.dredge(high_lock)
  expect company.tolls() == 50 and company.traffic.ledger.room[high_lock] == :wide
  company.enlarge(high_lock)
  expect company.tolls() == 0 and company.traffic.ledger.room[high_lock] == :full
}

// ## Undo

const otter = site_named("Otter Bend")
const elbow = site_named("Devil's Elbow")
const mill_lock = site_named("Mill Lock")

fn Company.offer(self) -> (Site, Int)? { @undoable.map(purchase => (purchase.site, purchase.paid)) }

test "an enlargement that's undone at the opening leaves the river as if it were untouched" {
  var company = Company(1)
  expect company.undo() fails Refusal.nothing_to_undo
  company.enlarge(otter)
  expect company.tolls() == 210 and company.offer() == (otter, 20)
  _ = company.undo()
  expect company.tolls() == 230 and company.offer() is none
  expect company.traffic.works.built[otter] == :small
  company.run(120)
  expect company.traffic.moored_count() == 469 and company.traffic.ledger.delivered == 160
  expect company.tolls() == 390
}

test "only the last of three enlargements is undone, and only once" {
  var company = Company(1)
  for _ in 0..3 { company.enlarge(otter) }
  expect company.tolls() == 130
  _ = company.undo()
  expect company.undo() fails Refusal.nothing_to_undo
  expect company.tolls() == 180 and company.traffic.ledger.room[otter] == :wide
}

test "runs, retirements, crops and refusals leave the offer as it is, and Undo leaves them" {
  var company = Company(1)
  for site in [otter, elbow] { company.enlarge(site) }
  name = company.draw_run(cornflower, amber)
  company.retire("Ada")
  company.buy_bumper_crop()
  expect company.buy_bumper_crop() fails Refusal.crop_still_loading
  expect company.dredge(otter) fails Refusal.not_held
  expect company.enlarge(cornflower) fails Refusal.full_size
  expect company.tolls() == 90 and company.offer() == (elbow, 20)
  _ = company.undo()
  expect company.tolls() == 110
  expect company.traffic.works.built[elbow] == :small
    and company.traffic.works.built[otter] == :medium
  expect company.traffic.ends_of(name) == (amber, cornflower) and company.crop.ticks_left == 600
}

test "the offer lasts 15 seconds from the latest purchase" {
  var company = Company(1)
  company.enlarge(otter)
  company.run(14)
  var undone = copy company, renewed = copy company
  _ = undone.undo()
  expect company.tolls() == 230 and undone.tolls() == 250
  company.run_until(0, ticks: 299)
  expect company.offer() == (otter, 20)
  company.tick()
  expect company.undo() fails Refusal.nothing_to_undo
  expect company.traffic.works.built[otter] == :medium

  renewed.enlarge(otter)
  renewed.run_until(0, ticks: 280 + 299)
  expect renewed.offer() == (otter, 30)
  renewed.tick()
  expect renewed.offer() is none
}

test "the offer goes as each season begins" {
  set_time_limit(480s)
  var company = Company(1)
  for minutes in [4, 8, 12] {
    company.run_until(minutes, ticks: -100)
    company.enlarge(otter)
    if minutes == 12 { company.dredge(otter) }
    company.run_until(minutes, ticks: -1)
    expect company.offer() is not none
    company.tick()
    expect company.undo() fails Refusal.nothing_to_undo
  }
}

// This is what a press on a sign buys.
fn Company.press(edit self, site: Site) fails Refusal {
  if @traffic.works.is_held(site) { @dredge(site) } else { @enlarge(site) }
}

test "in a Drought, Undo holds a dredged place again, and leaves an enlarged one dredged" {
  set_time_limit(480s)
  var start = Company(1)
  start.run_until(8, ticks: 40)
  expect start.tolls() == 841

  var company = copy start
  for (site, left) in [(otter, 691), (mill_lock, 441)] {
    for _ in 0..3 { company.press(site) }
    expect company.tolls() == left
  }

  expect company.offer() == (mill_lock, 200)
  _ = company.undo()
  expect company.tolls() == 641 and company.held() == [mill_lock]
  expect company.dredging_price() == 200 and company.traffic.works.allowed(otter) == :wide
  company.press(mill_lock)
  expect company.tolls() == 441 and company.offer() == (mill_lock, 200)

  company = start
  for _ in 0..2 { company.press(mill_lock) }
  expect company.tolls() == 791 and company.held() == [mill_lock]
  _ = company.undo()
  expect company.tolls() == 821 and company.held() == []
  expect company.traffic.works.built[mill_lock] == :medium
  for _ in 0..3 { company.press(mill_lock) }
  expect company.tolls() == 641 and company.traffic.works.allowed(mill_lock) == :full
  _ = company.undo()
  expect company.tolls() == 691 and company.traffic.works.allowed(mill_lock) == :wide
}

// ## Whatever the watcher does

// This goes by where the tows are, and knows nothing of the lanes that they occupy.
pub fn expect_no_collision(traffic: Traffic) {
  var taken = Set<(Site, Int)>(), anchorages = Set<(Site, Int)>()
  for index, tow in traffic.ledger.tows {
    boat = traffic.boats[index]
    if boat.phase is :turning | :anchored {
      expect not anchorages.has((tow.site(), boat.anchorage))
      anchorages.add((tow.site(), boat.anchorage))
    }

    if boat.phase == :anchored { continue }
    is_upstream = if boat.phase == :turning {
      tow.route[1] < tow.site()
    } else if tow.at == 0 {
      tow.route[1] > tow.site()
    } else {
      tow.site() > tow.route[tow.at - 1]
    }

    side = if traffic.ledger.room[tow.site()] != :full {
      0
    } else if places[tow.site()].kind == :fork {
      tow.route[tow.at + 1]
    } else if is_upstream {
      1
    } else {
      -1
    }

    expect not taken.has((tow.site(), side))
    taken.add((tow.site(), side))
  }
}

fn expect_sections_fit(traffic: Traffic) {
  for index, tow in traffic.ledger.tows {
    gauge = traffic.ledger.room[tow.site()]
    sections = match traffic.boats[index].phase {
      :crossing(crossing) => crossing.sections
      else => [raft.outline(tow.raft.size)]
    }

    expect sections.all(block => block.columns.size() <= gauge.width)
    expect sections.all(block => block.rows.size() <= gauge.length)
    for position in 0..tow.raft.size {
      expect sections.count(block => block.has(raft.slot(position))) == 1
    }
  }
}

fn expect_moorings_suffice(traffic: Traffic) {
  for site, fleet in traffic.ledger.fleets {
    for dock in docks {
      moorings = if docks.has(site) and site != dock { tier_size } else { 0 }
      expect fleet.count(barge => barge.dock == dock) <= moorings
    }
  }
}

fn Company.run_and_check(edit self, seconds: Int) {
  for _ in 0..seconds {
    @run(1)
    expect_no_collision(@traffic)
    expect_sections_fit(@traffic)
    expect_moorings_suffice(@traffic)
    expect @tolls() >= 0
  }
}

// Every boat gets to the end of its run, so none is stuck.
fn Company.expect_every_boat_to_turn(edit self) {
  var pending = @traffic.boats.map(boat => boat.name)
  for _ in 0..1500 {
    @run_and_check(1)
    pending.retain(
      name => @traffic.boats.any(boat => boat.name == name and not has_just_turned(boat))
    )
    if pending.is_empty() { return }
  }

  expect pending == []
}

fn has_just_turned(boat: Boat) -> Bool { boat.phase == :turning and boat.ticks < ticks_per_second }

test "tows never collide or get stuck, and sections and fleets always fit" (orders: List<Order>) {
  set_time_limit(480s)
  var company = Company(2)
  for order in orders {
    obey(edit company, order)
    company.run_and_check(7)
  }

  company.expect_every_boat_to_turn()
}

// What the watcher has bought, kept by the ticket's words. Sizes count from 0, for 2×3.
data Books {
  built: List<Int>,
  dredged: List<Site> = [],
  next_dredging: Int = 100,
  latest: Receipt? = none,
}

// What was paid and when, and all that had been bought until then.
data Receipt { paid: Int, ticks: Int, built: List<Int>, dredged: List<Site>, next_dredging: Int }

fn Books.keep_receipt(edit self, paid: Int, ticks: Int) {
  @latest = Receipt { paid, ticks, built: @built, dredged: @dredged, next_dredging: @next_dredging }
}

fn Books.is_held(self, site: Site, ticks: Int) -> Bool {
  ticks % (12 * 1200) >= 8 * 1200 and @built[site] > 1 and not @dredged.has(site)
}

// Returns the tolls that an order takes.
fn Books.enter(edit self, order: Order, company: Company) -> Int? {
  match order {
    :enlarge(number) => {
      cost = [20, 30, 50].get(@built[narrows[number]]) else return 0
      if cost > company.tolls() { return 0 }
      @keep_receipt(cost, company.calendar.ticks)
      @built[narrows[number]] += 1
      cost
    }
    :dredge(number) => {
      cost = @next_dredging
      if not @is_held(narrows[number], company.calendar.ticks) or cost > company.tolls() {
        return 0
      }

      @keep_receipt(cost, company.calendar.ticks)
      @dredged.push(narrows[number])
      @next_dredging *= 2
      cost
    }
    :undo => {
      Receipt { paid, ticks, built, dredged, next_dredging } = @latest.take() else return 0
      now = company.calendar.ticks
      if now >= ticks + 15 * 20 or now / (4 * 1200) != ticks / (4 * 1200) { return 0 }
      self = Books { built, dredged, next_dredging }
      -paid
    }
    else => none
  }
}

fn Company.tick_by(edit self, edit books: Books) {
  before = @traffic.ledger.tows.map(tow => tow.site())
  names = @traffic.boats.map(boat => boat.name)
  @tick()
  if @calendar.ticks % (12 * 1200) == 0 { books = Books { built: books.built } }
  for index, tow in @traffic.ledger.tows {
    site = tow.site()
    boat = @traffic.boats[index]
    if not narrows.has(site) or before[names.find(boat.name) else never] == site { continue }
    is_held = books.is_held(site, @calendar.ticks)
    gauge = if boat.phase is :crossing(crossing) { crossing.gauge } else { Gauge.full }
    expect Int(gauge) == (if is_held { 1 } else { books.built[site] })
    if is_held {
      expect @traffic.ledger.tows.count(other => other.site() == site) == 1
    }
  }
}

test "as a Drought comes or goes, each raft starts with just the room that's been paid for" (
  orders: List<Order>,
  gauge: Gauge,
  is_ending: Bool,
) {
  set_time_limit(480s)
  var company = before_drought(if is_ending { -220 } else { 10 }, gauge, 700)
  var books = Books { built: List.filled(places.size, Int(gauge)) }
  company.draw_more_runs()
  for order in orders + List.filled(10, Order.dredge(0)) {
    (tolls, cost) = (company.tolls(), books.enter(order, company))
    obey(edit company, order)
    expect cost is none or cost == tolls - company.tolls()
    for _ in 0..4 * ticks_per_second { company.tick_by(edit books) }
    expect_no_collision(company.traffic)
    expect_sections_fit(company.traffic)
    expect narrows.all(site => Int(company.traffic.works.built[site]) == books.built[site])
  }

  company.expect_every_boat_to_turn()
}

// A press on a sign, the ticks until Undo is pressed, and the ticks until the next press.
data Regret { number: NarrowsNumber, delay: u8, rest: u8 }

test "so does each if presses are undone, and one that's undone in the same pause changes nothing" (
  regrets: List<Regret>,
  gauge: Gauge,
  is_ending: Bool,
) {
  set_time_limit(480s)
  var company = before_drought(if is_ending { -220 } else { 10 }, gauge, 700)
  var books = Books { built: List.filled(places.size, Int(gauge)) }
  company.draw_more_runs()

  // This one also presses every sign and undoes that at once, between any two orders.
  var fidgety = copy company
  for regret in regrets {
    is_held = books.is_held(narrows[regret.number], company.calendar.ticks)
    press: Order = if is_held { :dredge(regret.number) } else { :enlarge(regret.number) }
    for (order, ticks) in [(press, regret.delay), (Order.undo, regret.rest)] {
      (tolls, cost) = (company.tolls(), books.enter(order, company))
      obey(edit company, order)
      obey(edit fidgety, order)
      expect cost == tolls - company.tolls()
      expect company.dredging_price() == books.next_dredging
      expect narrows.all(site => Int(company.traffic.works.built[site]) == books.built[site])
      for site in narrows { fidgety.press_and_undo(site) }
      for _ in 0..ticks {
        company.tick_by(edit books)
        fidgety.tick()
      }

      expect_no_collision(company.traffic)
      expect_sections_fit(company.traffic)
      expect fidgety.traffic.boats == company.traffic.boats and fidgety.tolls() == company.tolls()
    }
  }
}

// It keeps the offer that it had, so that it can go on obeying the same orders.
fn Company.press_and_undo(edit self, site: Site) {
  offer = copy @undoable
  @press(site) catch Refusal(_) { return }
  _ = @undo() catch Refusal(_) { panic("it has just been bought") }
  @undoable = offer
}

test "every boat can be put on one run without a jam" {
  set_time_limit(480s)
  (from, to) = each(
    ("Marigold", "Cornflower"),
    ("Chalk Bluff", "Poppy Landing"),
    ("Heather Falls", "Rosebank"),
  )
  var company = Company(3)
  for name in boat_names { company.retire(name) }
  company.expect_every_boat_to_turn()
  for _ in 0..7 {
    _ = company.draw_run(site_named(from), site_named(to))
    _ = company.draw_run(site_named(to), site_named(from))
  }

  for _ in 0..3 { company.expect_every_boat_to_turn() }
}

// ## Queues

fn has_waited(boat: Boat, ticks: Int) -> Bool { boat.phase == :waiting and boat.ticks > ticks }

fn is_crossed(traffic: Traffic, site: Site, name: Str) -> Bool {
  index = traffic.find_boat(name) else return false
  traffic.ledger.tows[index].site() == site and traffic.boats[index].phase is :crossing(_)
}

// Plays on until a raft that's in the narrows is through, and counts the tows that had been waiting
// for four seconds and still haven't moved. It knows nothing of lanes.
fn count_stuck_for(traffic: Traffic, site: Site) -> Int {
  inside = boat_names.filter(name => is_crossed(traffic, site, name))
  var later = copy traffic, stuck = 0
  while not inside.is_empty() and inside.all(name => is_crossed(later, site, name)) {
    stuck = later.boats.count(
      boat => has_waited(boat, 4 * ticks_per_second + later.ticks - traffic.ticks)
    )
    later.tick()
  }

  stuck
}

test "a sign counts only tows that must wait for the raft that's there, and no queue goes uncounted" {
  set_time_limit(480s)
  var rng = random.new(each(0..6)), company = Company(1), counted = 0
  for _ in 0..7 {
    pair = rng.sample(docks, 2)
    _ = company.draw_run(pair[0], pair[1])
  }

  for look in 1..150 {
    company.run(5)
    if look % 10 == 0 { obey(edit company, :enlarge(rng.below(7))) }
    traffic = company.traffic
    for site in narrows.filter(site => traffic.queue_at(site) > 0) {
      expect traffic.queue_at(site) <= count_stuck_for(traffic, site)
    }

    // If nothing else is going on, only a lock or a bend can be the cause of a wait.
    if traffic.boats.all(boat => boat.phase is :anchored | :waiting | :crossing(_)) {
      waiting = traffic.boats.count(boat => has_waited(boat, 4 * ticks_per_second))
      expect narrows.sum(site => traffic.queue_at(site)) >= waiting
      counted += waiting
    }
  }

  expect counted > 0
}
