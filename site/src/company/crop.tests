import ../testing/orders { play_for }
import ../traffic/river { docks }

fn Company.room(self) -> Int { free_moorings(@traffic.ledger) }

test "a bumper crop costs tolls, and adds to the fleets until it's all loaded" {
  var plain = Company(1), bumper = Company(1)
  bumper.buy_bumper_crop()
  expect bumper.tolls() == plain.tolls() - 100
  play_for(edit plain, 30)
  play_for(edit bumper, 30)
  expect bumper.traffic.ledger.launched > plain.traffic.ledger.launched + 150
  expect bumper.crop == Crop {}
}

test "a second crop costs nothing while the first is still loading" {
  var company = Company(1)
  expect company.tolls() == 230 and company.room() == 242
  company.buy_bumper_crop()
  expect company.tolls() == 130
  expect company.buy_bumper_crop() fails Refusal.crop_still_loading
  expect company.tolls() == 130
}

test "a crop that has loaded its 100 ends at 30 seconds, and leaves no room for another" {
  var company = Company(1)
  company.buy_bumper_crop()
  for _ in 1..30 * ticks_per_second { company.tick() }
  expect company.buy_bumper_crop() fails Refusal.crop_still_loading
  company.tick()
  expect company.buy_bumper_crop() fails Refusal.short_of_room(_)
  play_for(edit company, 1)
  expect company.tolls() == 153
  expect company.buy_bumper_crop() fails Refusal.short_of_room(23)
  expect company.tolls() == 153
}

// It has no boats.
fn company_with(room: Int, tolls: Int) -> Company {
  var company = Company { traffic: Traffic(1), spent: first_tolls - tolls }
  while company.traffic.moored_count() < 720 - room { company.traffic.load_at_random() }

  company
}

test "a crop needs 100 free moorings, and then 100 tolls" {
  var company = company_with(100, 100)
  company.buy_bumper_crop()
  expect company.tolls() == 0
  for tolls in [100, 99] {
    company = company_with(99, tolls)
    expect company.buy_bumper_crop() fails Refusal.short_of_room(99)
  }

  company = company_with(100, 99)
  expect company.buy_bumper_crop() fails Refusal.too_dear(100)
}

// Ticks, and returns how many more barges were loaded than would have been with no crop.
fn Company.tick_for_crop(edit self) -> Int {
  var everyday = Company { ..self, crop: Crop {} }
  everyday.tick()
  @tick()
  @traffic.ledger.launched - everyday.traffic.ledger.launched
}

test "a crop that runs out of room goes on as room appears, and ends at 100 barges of its own" {
  set_time_limit(480s)
  var company = company_with(100, 100), loaded = 0
  company.buy_bumper_crop()
  for _ in 0..300 * ticks_per_second { loaded += company.tick_for_crop() }
  expect company.room() == 0 and loaded < 100
  expect company.buy_bumper_crop() fails Refusal.crop_still_loading

  for dock in docks[1..] { _ = company.draw_run(dock, docks[0]) }
  for _ in 0..120 * ticks_per_second { loaded += company.tick_for_crop() }
  expect loaded == 100 and company.crop == Crop {} and company.room() > 0
}
