import ./loading { tier_size }
import ./river { narrows, places }

const tide_lock = site_named("Tide Lock")
const cornflower = site_named("Cornflower")

fn Company.run(edit self, seconds: Int) {
  for _ in 0..seconds * ticks_per_second { @tick() }
}

test "tolls pay for enlargements, until they run out or there's nothing left to enlarge" {
  var company = Company(1)
  tolls = company.tolls()
  for _ in 0..3 { company.enlarge(tide_lock) }
  expect company.enlarge(tide_lock) fails Refusal.full_size
  company.enlarge(site_named("Otter Bend"))
  expect company.tolls() == tolls - 190
  expect company.enlarge(site_named("Otter Bend")) fails Refusal.short_of_tolls(40)
  expect company.traffic.ledger.gauges[site_named("Otter Bend")] == :medium
}

test "a run needs two docks and a spare boat, and a retired boat becomes a spare" {
  var company = Company(1)
  expect company.draw_run(cornflower, cornflower) fails Refusal.not_two_docks
  expect company.draw_run(cornflower, tide_lock) fails Refusal.not_two_docks
  for _ in 0..7 { _ = company.draw_run(cornflower, docks[0]) }
  expect company.draw_run(cornflower, docks[0]) fails Refusal.no_boat_left
  company.retire("Kit")
  company.tick()
  expect company.draw_run(cornflower, docks[0]) == "Kit"
}

fn Company.draw_more_runs(edit self) {
  runs = [
    ("Cornflower", "Port Amber"),
    ("Cornflower", "Mint Creek"),
    ("Rosebank", "Heather Falls"),
    ("Fern Hollow", "Mint Creek"),
    ("Marigold", "Chalk Bluff"),
    ("Rosebank", "Cornflower"),
    ("Port Amber", "Fern Hollow"),
  ]

  for (from, to) in runs { _ = @draw_run(site_named(from), site_named(to)) }
}

fn Company.enlarge_what_it_can(edit self) {
  for site in narrows.sorted_by(site => Int(@traffic.ledger.gauges[site])) {
    @enlarge(site) catch Refusal(_) { return }
  }
}

test "more runs and larger locks more than halve the waiting fleets" {
  set_time_limit(120s)
  var idle = Company(1), busy = Company(1)
  busy.draw_more_runs()
  for _ in 0..20 {
    busy.enlarge_what_it_can()
    busy.run(60)
    idle.run(60)
  }

  expect busy.traffic.moored_count() * 2 < idle.traffic.moored_count()
}
