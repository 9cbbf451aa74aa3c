// Every boat gets her turn, however many share the water.
import ../rules/tow { Site }
import ./boat { ticks_per_second }
import ./company { Company, boat_names, expect_no_collision }
import ./river { site_named }

const minute = 60 * ticks_per_second

// A boat's site, and the tick at which she came there.
data Stay { site: Site, since: Int }

// Returns the most seconds that any boat spent at one site, whatever she was doing there.
fn longest_stay(edit company: Company, until_minute: Int) -> Int {
  var stays = Map<Text, Stay>(), longest = 0
  while company.calendar.ticks < until_minute * minute {
    company.tick()
    now = company.calendar.ticks
    for index, tow in company.traffic.ledger.tows {
      arrival = Stay { site: tow.site(), since: now }
      edit stay = stays.get_or_insert(company.traffic.boats[index].name, arrival)
      if stay.site != arrival.site { stay = arrival }
      longest = max(longest, now - stay.since)
    }

    if now % ticks_per_second == 0 { expect_no_collision(company.traffic) }
  }

  longest.ceil_div(ticks_per_second)
}

fn draw(edit company: Company, from: Str, to: Str) {
  _ = company.draw_run(site_named(from), site_named(to))
}

// It's 3:00, and the first seven boats have retired.
fn empty_river() -> Company {
  var company = Company(1)
  for name in boat_names { company.retire(name) }
  for _ in 0..3 * minute { company.tick() }
  expect company.traffic.boats.is_empty()
  company
}

test "with four to seven boats between Cornflower and Marigold, none waits over three minutes" {
  set_time_limit(480s)
  (from, to) = each(("Cornflower", "Marigold"), ("Marigold", "Cornflower"))
  var company = Company(1)
  for _ in 0..each(4..=7) { draw(edit company, from, to) }
  expect longest_stay(edit company, 60) <= 3 * 60
}

test "with seven boats on each of two runs that share Poppy Landing, none waits over six minutes" {
  set_time_limit(480s)
  var company = empty_river()
  for _ in 0..7 {
    draw(edit company, "Poppy Landing", "Cornflower")
    draw(edit company, "Port Amber", "Chalk Bluff")
  }

  expect longest_stay(edit company, 60) <= 6 * 60
}

test "left alone, the river delivers at least 2,050 barges in half an hour" {
  set_time_limit(480s)
  var company = Company(1)
  for _ in 0..30 * minute { company.tick() }
  expect company.traffic.ledger.delivered >= 2050
}
