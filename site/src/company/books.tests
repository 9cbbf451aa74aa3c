// A plain model of what's been bought, which the company is compared with under random orders.
import ../rules/sections { Gauge }
import ../rules/tow { Site }
import ../testing/checks { expect_every_boat_to_turn, expect_no_collision, expect_sections_fit }
import ../testing/orders { NarrowsNumber, Order, draw_more_runs, obey }
import ../traffic/boat { ticks_per_second }
import ../traffic/river { narrows, places }
import ./company { Company, before_drought, buy_and_undo }

// What the watcher has bought, kept by README.md's rules. Sizes count from 0, for 2×3.
data Books {
  built: List<Int>,
  dredged: List<Site> = [],
  next_dredging: Int = 100,
  latest: Receipt? = none,
}

// What was paid and when, and all that had been bought until then.
data Receipt { paid: Int, ticks: Int, built: List<Int>, dredged: List<Site>, next_dredging: Int }

fn Books.keep_receipt(edit self, paid: Int, ticks: Int) {
  @latest = Receipt { paid, ticks, built: @built, dredged: @dredged, next_dredging: @next_dredging }
}

fn Books.is_held(self, site: Site, ticks: Int) -> Bool {
  ticks % (12 * 1200) >= 8 * 1200 and @built[site] > 1 and not @dredged.has(site)
}

// Returns the tolls that an order takes.
fn Books.enter(edit self, order: Order, company: Company) -> Int? {
  match order {
    :enlarge(number) => {
      cost = [20, 30, 50].get(@built[narrows[number]]) else return 0
      if cost > company.tolls() { return 0 }
      @keep_receipt(cost, company.calendar.ticks)
      @built[narrows[number]] += 1
      cost
    }
    :dredge(number) => {
      cost = @next_dredging
      if not @is_held(narrows[number], company.calendar.ticks) or cost > company.tolls() {
        return 0
      }

      @keep_receipt(cost, company.calendar.ticks)
      @dredged.push(narrows[number])
      @next_dredging *= 2
      cost
    }
    :undo => {
      Receipt { paid, ticks, built, dredged, next_dredging } = @latest.take() else return 0
      now = company.calendar.ticks
      if now >= ticks + 15 * 20 or now / (4 * 1200) != ticks / (4 * 1200) { return 0 }
      self = Books { built, dredged, next_dredging }
      -paid
    }
    else => none
  }
}

fn Company.tick_by(edit self, edit books: Books) {
  before = @traffic.ledger.tows.map(tow => tow.site())
  names = @traffic.boats.map(boat => boat.name)
  @tick()
  if @calendar.ticks % (12 * 1200) == 0 { books = Books { built: books.built } }
  for index, tow in @traffic.ledger.tows {
    site = tow.site()
    boat = @traffic.boats[index]
    if not narrows.has(site) or before[names.find(boat.name) else never] == site { continue }
    is_held = books.is_held(site, @calendar.ticks)
    gauge = if boat.phase is :crossing(crossing) { crossing.gauge } else { Gauge.full }
    expect Int(gauge) == (if is_held { 1 } else { books.built[site] })
    if is_held {
      expect @traffic.ledger.tows.count(other => other.site() == site) == 1
    }
  }
}

test "as a Drought comes or goes, each raft starts with just the room that's been paid for" (
  orders: List<Order>,
  gauge: Gauge,
  is_ending: Bool,
) {
  set_time_limit(480s)
  var company = before_drought(if is_ending { -220 } else { 10 }, gauge, 700)
  var books = Books { built: List.filled(places.size, Int(gauge)) }
  draw_more_runs(edit company)
  for order in orders + List.filled(10, Order.dredge(0)) {
    (tolls, cost) = (company.tolls(), books.enter(order, company))
    obey(edit company, order)
    expect cost is none or cost == tolls - company.tolls()
    for _ in 0..4 * ticks_per_second { company.tick_by(edit books) }
    expect_no_collision(company.traffic)
    expect_sections_fit(company.traffic)
    expect narrows.all(site => Int(company.traffic.works.built[site]) == books.built[site])
  }

  expect_every_boat_to_turn(edit company)
}

// A press on a sign, the ticks until Undo is pressed, and the ticks until the next press.
data Regret { number: NarrowsNumber, delay: u8, rest: u8 }

test "no raft starts with room that's been undone, and an Undo in the same pause changes nothing" (
  regrets: List<Regret>,
  gauge: Gauge,
  is_ending: Bool,
) {
  set_time_limit(480s)
  var company = before_drought(if is_ending { -220 } else { 10 }, gauge, 700)
  var books = Books { built: List.filled(places.size, Int(gauge)) }
  draw_more_runs(edit company)

  // This one also presses every sign and undoes that at once, between any two orders.
  var fidgety = copy company
  for regret in regrets {
    is_held = books.is_held(narrows[regret.number], company.calendar.ticks)
    press: Order = if is_held { :dredge(regret.number) } else { :enlarge(regret.number) }
    for (order, ticks) in [(press, regret.delay), (Order.undo, regret.rest)] {
      (tolls, cost) = (company.tolls(), books.enter(order, company))
      obey(edit company, order)
      obey(edit fidgety, order)
      expect cost == tolls - company.tolls()
      expect company.dredging_price() == books.next_dredging
      expect narrows.all(site => Int(company.traffic.works.built[site]) == books.built[site])
      for site in narrows { buy_and_undo(edit fidgety, site) }
      for _ in 0..ticks {
        company.tick_by(edit books)
        fidgety.tick()
      }

      expect_no_collision(company.traffic)
      expect_sections_fit(company.traffic)
      expect fidgety.traffic.boats == company.traffic.boats and fidgety.tolls() == company.tolls()
    }
  }
}
