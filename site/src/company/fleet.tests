import ../testing/checks { expect_every_boat_to_turn, run_and_check }
import ../testing/orders { Order, obey }
import ../traffic/river { docks }

test "a run needs two docks and a spare boat, and a retired boat becomes a spare" {
  var company = Company(1)
  expect company.draw_run(cornflower, cornflower) fails Refusal.not_two_docks
  expect company.draw_run(cornflower, tide_lock) fails Refusal.not_two_docks
  for _ in 0..7 { _ = company.draw_run(cornflower, docks[0]) }
  expect company.draw_run(cornflower, docks[0]) fails Refusal.no_boat_left
  company.retire("Kit")
  company.tick()
  expect company.draw_run(cornflower, docks[0]) == "Kit"
}

test "tows never collide or get stuck, and sections and fleets always fit" (orders: List<Order>) {
  set_time_limit(480s)
  var company = Company(2)
  for order in orders {
    obey(edit company, order)
    run_and_check(edit company, 7)
  }

  expect_every_boat_to_turn(edit company)
}

test "every boat can be put on one run without a jam" {
  set_time_limit(480s)
  (from, to) = each(
    ("Marigold", "Cornflower"),
    ("Chalk Bluff", "Poppy Landing"),
    ("Heather Falls", "Rosebank"),
  )
  var company = Company(3)
  for name in boat_names { company.retire(name) }
  expect_every_boat_to_turn(edit company)
  for _ in 0..7 {
    _ = company.draw_run(site_named(from), site_named(to))
    _ = company.draw_run(site_named(to), site_named(from))
  }

  for _ in 0..3 { expect_every_boat_to_turn(edit company) }
}
