import ../rules/tow { Barge }
import ../testing/checks { expect_moorings_suffice }
import ../testing/orders { enlarge_what_it_can, play_until }
import ../traffic/river { docks }

test "left alone, the first market is missed by far, which costs nothing" {
  set_time_limit(480s)
  var company = Company(1)
  play_until(edit company, 8, ticks: -1)
  expect company.markets_settled() == 0
  company.tick()
  expect 0 < company.markets.count < 120
  expect company.markets.filled() == 0 and company.markets_settled() == 1
  expect company.tolls() == 230 + company.traffic.ledger.delivered
  play_until(edit company, 12)
  expect company.markets.count == 0 and company.markets_settled() == 1
}

fn Company.draw_runs_to_port(edit self) {
  names = [
    "Cornflower", "Rosebank", "Mint Creek", "Fern Hollow", "Heather Falls", "Marigold",
    "Chalk Bluff",
  ]

  for name in names { _ = @draw_run(site_named(name), amber) }
}

// This goes by the barges themselves, and not by the ledger's totals.
fn delivered_since(before: Traffic, now: Traffic) -> List<Barge> {
  before.ledger.tows
    .flat_map(tow => tow.raft.map(lashed => lashed.barge))
    .filter(barge => not now.ledger.afloat.has(barge))
}

test "runs to the port fill its market, which counts just its own Harvest deliveries and pays once" {
  set_time_limit(480s)
  var company = Company(1), count = 0, from_spring = 0, spring_barges = 0
  company.draw_runs_to_port()
  for tick in 1..=9 * 1200 {
    enlarge_what_it_can(edit company)
    before = copy company
    company.tick()
    delivered = delivered_since(before.traffic, company.traffic)
    if tick < 4 * 1200 { spring_barges = company.traffic.ledger.launched }
    var earned = delivered.size
    for barge in delivered.filter(barge => barge.dock == amber and 4 * 1200 <= tick < 8 * 1200) {
      count += 1
      if count == 240 { earned += 500 }
      if barge.id < spring_barges { from_spring += 1 }
    }

    expect company.markets.count == count and company.tolls() == before.tolls() + earned
    if tick % 20 == 0 { expect_moorings_suffice(company.traffic) }
  }

  expect count > 241 and from_spring > 0
  expect company.markets.filled() == 1 and company.markets_settled() == 1
}

// A boat takes one barge between two docks, and drops it as the calendar comes to this tick. Until
// then, the market has this count.
fn dropping_at(ticks: Int, from: Site, to: Site, bound_for: Site, count: Int = 0) -> Company {
  var traffic = Traffic(1)
  for _ in 0..5 { traffic.load_barge(from, bound_for) }
  traffic.add_run("Ada", from, to)
  if to != bound_for { traffic.add_run("Bess", bound_for, to) }
  while traffic.ledger.tows[0].raft.is_empty() { traffic.tick() }
  traffic.retire(0)
  var before = copy traffic
  while traffic.ends_of("Ada") is not none and not traffic.ledger.tows[0].raft.is_empty() {
    before = copy traffic
    traffic.tick()
  }

  var markets = Markets()
  markets.receive(count)
  var company = Company { traffic: before, calendar: Calendar { ticks: ticks - 1 }, markets }
  company.tick()
  company
}

test "a delivery counts from the first tick of Harvest to the last, and only at the market" {
  rosebank = site_named("Rosebank")
  for (ticks, count) in [(4780, 0), (4799, 0), (4800, 1), (4820, 1), (9599, 1), (9600, 0)] {
    company = dropping_at(ticks, rosebank, amber, amber)
    expect company.markets.count == count and company.tolls() == 231
  }

  elsewhere = dropping_at(4820, amber, rosebank, rosebank)
  expect elsewhere.markets.count == 0 and elsewhere.tolls() == 231
}

test "a barge that only changes boats at the market doesn't count" {
  (marigold, fern) = (site_named("Marigold"), site_named("Fern Hollow"))
  company = dropping_at((3 * 12 + 5) * 1200, cornflower, marigold, fern)
  expect company.calendar.market() == marigold
  expect company.traffic.ledger.fleets[marigold].last()?.dock == fern
    and company.traffic.towed_count() == 0
  expect company.markets.count == 0 and company.tolls() == 230
}

test "the 240th delivery earns 501 tolls, unless it comes after Harvest" {
  rosebank = site_named("Rosebank")
  expect dropping_at(9599, rosebank, amber, amber, count: 238).tolls() == 231
  expect dropping_at(9599, rosebank, amber, amber, count: 239).tolls() == 230 + 501
  expect dropping_at(9599, rosebank, amber, amber, count: 240).tolls() == 230 + 500 + 1
  for ticks in [9600, 9620] {
    late = dropping_at(ticks, rosebank, amber, amber, count: 239)
    expect late.tolls() == 231 and late.markets.filled() == 0 and late.markets_settled() == 1
  }
}

test "in Harvest alone, a barge is loaded for the market twice a second, wherever there's room" {
  for (minutes, extra) in [(2, 0), (4, 20), (8, 0), (16, 20)] {
    var company = Company { traffic: Traffic(1), calendar: Calendar { ticks: minutes * 1200 } }
    var loaded_at = List<Site>()
    for _ in 0..10 * ticks_per_second {
      var everyday = copy company.traffic
      everyday.tick()
      company.tick()
      barge = Barge { id: everyday.ledger.launched, dock: company.calendar.market() }
      loaded_at += docks.filter(dock => company.traffic.ledger.fleets[dock].has(barge))
      expect company.traffic.ledger.launched <= everyday.ledger.launched + 1
    }

    expect loaded_at.size == extra and Set.of(loaded_at).size >= extra / 4
  }

  // The last free mooring is found at once, and after that the barge is skipped.
  var traffic = Traffic(1)
  for _ in 0..80 { traffic.load_for(amber) }
  expect traffic.moored_count() == 80
  traffic.load_for(amber)
  expect traffic.moored_count() == 80
}
