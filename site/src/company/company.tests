import ../testing/orders { draw_more_runs, enlarge_what_it_can, play_for }

// The company as a whole. Each of its parts has tests of its own, which share these few names.

const tide_lock = site_named("Tide Lock")
const cornflower = site_named("Cornflower")
const amber = site_named("Port Amber")

fn Company.held(self) -> List<Site> { narrows.filter(site => @traffic.works.is_held(site)) }

test "the page opens as a Spring begins, and two minutes later 160 barges have been delivered" {
  var company = Company(1)
  expect company.calendar.season() == :spring and company.calendar.seconds_left() == 240
  expect company.census.counts.size == 2
  play_for(edit company, 120)
  expect company.calendar.seconds_left() == 120
  expect company.traffic.moored_count() == 469 and company.traffic.ledger.delivered == 160
  expect company.tolls() == 390
}

test "more runs and larger locks cut the waiting fleets by a third, by the second Spring's end" {
  set_time_limit(480s)
  var idle = Company(1), busy = Company(1)
  draw_more_runs(edit busy)
  for _ in 0..16 {
    enlarge_what_it_can(edit busy)
    play_for(edit busy, 60)
    play_for(edit idle, 60)
  }

  expect busy.traffic.moored_count() * 3 < idle.traffic.moored_count() * 2
  expect busy.census.counts.size == 48
    and busy.census.counts.sum() * 3 < idle.census.counts.sum() * 2
}
