import ./river { first_gauges, route, site_named }

const fern = site_named("Fern Hollow")
const poppy = site_named("Poppy Landing")
const marigold = site_named("Marigold")
const amber = site_named("Port Amber")
const rosebank = site_named("Rosebank")

// One run goes from Fern Hollow by Poppy Landing to Marigold, and another from there to the port.
fn two_runs() -> Ledger {
  var ledger = Ledger(first_gauges())
  ledger.add_tow(route(fern, marigold))
  ledger.add_tow(route(poppy, amber))
  ledger
}

// Where the first tow would leave the next barge that it picks up.
fn next_stop(ledger: Ledger) -> Site? {
  choice = try choose_barge(ledger, Connections(ledger.tows.map(tow => tow.route)), ledger.tows[0])
  ledger.tows[0].route[choice.stop]
}

fn stop_for(dock: Site) -> Site? {
  var ledger = two_runs()
  ledger.launch(fern, dock)
  next_stop(ledger)
}

test "a barge whose dock is on the run goes straight there" {
  expect stop_for(poppy) == poppy and stop_for(marigold) == marigold
}

test "a barge changes boats where two runs meet, even if it has to double back" {
  expect stop_for(amber) == poppy
}

test "a barge stays moored if no runs lead to its dock" { expect stop_for(rosebank) is none }

test "a barge isn't taken to change boats where its moorings are full or spoken for" {
  var ledger = two_runs()
  for _ in 1..tier_size { ledger.launch(poppy, amber) }
  for _ in 0..2 { ledger.launch(fern, amber) }
  expect next_stop(ledger) == poppy
  ledger.pick_up(0, 0, route(fern, poppy).size - 1)
  expect next_stop(ledger) is none
}
