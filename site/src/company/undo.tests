import ../testing/orders { play_for, play_until }

const otter = site_named("Otter Bend")
const elbow = site_named("Devil's Elbow")
const mill_lock = site_named("Mill Lock")

fn Company.offer(self) -> (Site, Int)? { @undoable.map(purchase => (purchase.site, purchase.paid)) }

test "an enlargement that's undone at the opening leaves the river as if it were untouched" {
  var company = Company(1)
  expect company.undo() fails Refusal.nothing_to_undo
  company.enlarge(otter)
  expect company.tolls() == 210 and company.offer() == (otter, 20)
  _ = company.undo()
  expect company.tolls() == 230 and company.offer() is none
  expect company.traffic.works.built[otter] == :small
  play_for(edit company, 120)
  expect company.traffic.moored_count() == 469 and company.traffic.ledger.delivered == 160
  expect company.tolls() == 390
}

test "only the last of three enlargements is undone, and only once" {
  var company = Company(1)
  for _ in 0..3 { company.enlarge(otter) }
  expect company.tolls() == 130
  _ = company.undo()
  expect company.undo() fails Refusal.nothing_to_undo
  expect company.tolls() == 180 and company.traffic.ledger.room[otter] == :wide
}

test "runs, retirements, crops and refusals leave Undo on offer, and Undo leaves them" {
  var company = Company(1)
  for site in [otter, elbow] { company.enlarge(site) }
  name = company.draw_run(cornflower, amber)
  company.retire("Ada")
  company.buy_bumper_crop()
  expect company.buy_bumper_crop() fails Refusal.crop_still_loading
  expect company.dredge(otter) fails Refusal.not_held
  expect company.enlarge(cornflower) fails Refusal.full_size
  expect company.tolls() == 90 and company.offer() == (elbow, 20)
  _ = company.undo()
  expect company.tolls() == 110
  expect company.traffic.works.built[elbow] == :small
    and company.traffic.works.built[otter] == :medium
  expect company.traffic.ends_of(name) == (amber, cornflower) and company.crop.ticks_left == 600
}

test "Undo is offered for 15 seconds from the latest purchase" {
  var company = Company(1)
  company.enlarge(otter)
  play_for(edit company, 14)
  var undone = copy company, renewed = copy company
  _ = undone.undo()
  expect company.tolls() == 230 and undone.tolls() == 250
  play_until(edit company, 0, ticks: 299)
  expect company.offer() == (otter, 20)
  company.tick()
  expect company.undo() fails Refusal.nothing_to_undo
  expect company.traffic.works.built[otter] == :medium

  renewed.enlarge(otter)
  play_until(edit renewed, 0, ticks: 280 + 299)
  expect renewed.offer() == (otter, 30)
  renewed.tick()
  expect renewed.offer() is none
}

test "the offer of Undo goes as each season begins" {
  set_time_limit(480s)
  var company = Company(1)
  for minutes in [4, 8, 12] {
    play_until(edit company, minutes, ticks: -100)
    company.enlarge(otter)
    if minutes == 12 { company.dredge(otter) }
    play_until(edit company, minutes, ticks: -1)
    expect company.offer() is not none
    company.tick()
    expect company.undo() fails Refusal.nothing_to_undo
  }
}

test "in a Drought, Undo holds a dredged place again, and leaves an enlarged one dredged" {
  set_time_limit(480s)
  var start = Company(1)
  play_until(edit start, 8, ticks: 40)
  expect start.tolls() == 841

  var company = copy start
  for (site, left) in [(otter, 691), (mill_lock, 441)] {
    for _ in 0..3 { buy_at(edit company, site) }
    expect company.tolls() == left
  }

  expect company.offer() == (mill_lock, 200)
  _ = company.undo()
  expect company.tolls() == 641 and company.held() == [mill_lock]
  expect company.dredging_price() == 200 and company.traffic.works.allowed(otter) == :wide
  buy_at(edit company, mill_lock)
  expect company.tolls() == 441 and company.offer() == (mill_lock, 200)

  company = start
  for _ in 0..2 { buy_at(edit company, mill_lock) }
  expect company.tolls() == 791 and company.held() == [mill_lock]
  _ = company.undo()
  expect company.tolls() == 821 and company.held() == []
  expect company.traffic.works.built[mill_lock] == :medium
  for _ in 0..3 { buy_at(edit company, mill_lock) }
  expect company.tolls() == 641 and company.traffic.works.allowed(mill_lock) == :full
  _ = company.undo()
  expect company.tolls() == 691 and company.traffic.works.allowed(mill_lock) == :wide
}
