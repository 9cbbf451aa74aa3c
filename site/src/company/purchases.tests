import ../testing/orders { play_until }

test "tolls pay for enlargements, until they run out or there's nothing left to enlarge" {
  var company = Company(1)
  tolls = company.tolls()
  for _ in 0..3 { company.enlarge(tide_lock) }
  expect company.enlarge(tide_lock) fails Refusal.full_size
  expect company.enlarge(cornflower) fails Refusal.full_size
  expect company.enlarge(places.size) fails Refusal.full_size
  for _ in 0..3 { company.enlarge(site_named("Mill Lock")) }
  company.enlarge(site_named("Otter Bend"))
  expect company.tolls() == tolls - 220
  expect company.enlarge(site_named("Otter Bend")) fails Refusal.too_dear(30)
  expect company.traffic.ledger.room[site_named("Otter Bend")] == :medium
}

test "each dredging in a Drought costs twice the last, and Spring gives every size back for nothing" {
  set_time_limit(480s)
  var company = before_drought(0, :full, 750)
  expect company.held() == narrows and company.tolls() == 750
  for (name, left) in [("Tide Lock", 650), ("Devil's Elbow", 450), ("Quarry Lock", 50)] {
    company.dredge(site_named(name))
    expect company.tolls() == left and company.traffic.works.allowed(site_named(name)) == :full
  }

  expect company.held().size == 4 and company.dredging_price() == 800
  for site in company.held() { expect company.dredge(site) fails Refusal.too_dear(800) }

  for site in [tide_lock, cornflower, places.size] {
    expect company.dredge(site) fails Refusal.not_held
  }

  delivered = company.traffic.ledger.delivered
  play_until(edit company, 24, ticks: -1)
  expect narrows.count(site => company.traffic.ledger.room[site] == :medium) == 4
  company.tick()
  expect narrows.all(site => company.traffic.ledger.room[site] == :full)
  expect company.tolls() == 50 + company.traffic.ledger.delivered - delivered
  expect company.dredge(site_named("Mill Lock")) fails Refusal.not_held
  play_until(edit company, 32)
  expect company.held() == narrows and company.dredging_price() == 100
}

test "a place that's enlarged past 3×3 in a Drought is held, until it's dredged for good" {
  var company = before_drought(0, :medium, 180)
  high_lock = site_named("High Lock")
  expect company.dredge(high_lock) fails Refusal.not_held
  company.enlarge(high_lock)
  expect company.tolls() == 150 and company.traffic.ledger.room[high_lock] == :medium
  company.dredge(high_lock)
  expect company.tolls() == 50 and company.traffic.ledger.room[high_lock] == :wide
  company.enlarge(high_lock)
  expect company.tolls() == 0 and company.traffic.ledger.room[high_lock] == :full
}
