// Every boat gets her turn, however many share the water.
import random
import ../company/company { Company, boat_names }
import ../rules/tow { Site, Tow }
import ../testing/checks { expect_no_collision }
import ../testing/orders { obey }
import ./boat { Boat, ticks_per_second }
import ./river { docks, is_open_water, site_named }

const minute = 60 * ticks_per_second

// A boat's site, and the tick at which she came there.
data Stay { site: Site, since: Int }

// Returns the most seconds that any boat spent at one site, whatever she was doing there.
fn longest_stay(edit company: Company, until_minute: Int) -> Int {
  var stays = Map<Text, Stay>(), longest = 0
  while company.calendar.ticks < until_minute * minute {
    company.tick()
    now = company.calendar.ticks
    for index, tow in company.traffic.ledger.tows {
      arrival = Stay { site: tow.site(), since: now }
      edit stay = stays.get_or_insert(company.traffic.boats[index].name, arrival)
      if stay.site != arrival.site { stay = arrival }
      longest = max(longest, now - stay.since)
    }

    if now % ticks_per_second == 0 { expect_no_collision(company.traffic) }
  }

  longest.ceil_div(ticks_per_second)
}

fn draw(edit company: Company, from: Str, to: Str) {
  _ = company.draw_run(site_named(from), site_named(to))
}

// It's 3:00, and the first seven boats have retired.
fn empty_river() -> Company {
  var company = Company(1)
  for name in boat_names { company.retire(name) }
  for _ in 0..3 * minute { company.tick() }
  expect company.traffic.boats.is_empty()
  company
}

test "with four to seven boats between Cornflower and Marigold, none waits over three minutes" {
  set_time_limit(480s)
  (from, to) = each(("Cornflower", "Marigold"), ("Marigold", "Cornflower"))
  var company = Company(1)
  for _ in 0..each(4..=7) { draw(edit company, from, to) }
  expect longest_stay(edit company, 60) <= 3 * 60
}

test "with seven boats on each of two runs that share Poppy Landing, none waits over six minutes" {
  set_time_limit(480s)
  var company = empty_river()
  for _ in 0..7 {
    draw(edit company, "Poppy Landing", "Cornflower")
    draw(edit company, "Port Amber", "Chalk Bluff")
  }

  expect longest_stay(edit company, 60) <= 6 * 60
}

test "in half an hour the river delivers 2,134 barges, or 2,204 with four boats at Cornflower" {
  set_time_limit(480s)
  (new_runs, delivered) = each((0, 2134), (4, 2204))
  var company = Company(1)
  for _ in 0..new_runs { draw(edit company, "Cornflower", "Marigold") }
  for _ in 0..30 * minute { company.tick() }
  expect company.traffic.ledger.delivered == delivered
}

// ## Whatever runs are drawn

// One side of a stretch of open water. This goes by routes, and knows nothing of the lanes' rules.
data Water { site: Site, is_upstream: Bool }

fn first_water(route: [Site], from: Int) -> Water {
  step = from + (route[from..].find_where(is_open_water) else panic("a route ends at a dock"))
  Water { site: route[step], is_upstream: river.heads_upstream(route, step) }
}

// The water that a boat is in or has set out for, and any that she has `waited` some ticks for.
data Progress { name: Text, has: Water? = none, wants: Water? = none, waited: Int = 0 }

fn progress_of(boat: Boat, tow: Tow) -> Progress {
  (name, water) = (boat.name, first_water(tow.route, tow.at))
  match boat.phase {
    :turning => Progress { name }
    :anchored => Progress { name, wants: water, waited: boat.ticks }
    :waiting => Progress {
      name,
      has: water,
      wants: first_water(tow.route, tow.at + 1),
      waited: boat.ticks,
    }
    else => Progress { name, has: water }
  }
}

fn progress_in(traffic: Traffic) -> List<Progress> {
  List.filled_by(
    traffic.boats.size,
    index => progress_of(traffic.boats[index], traffic.ledger.tows[index]),
  )
}

// These are the same boats, a tick apart.
fn expect_none_passed_over(before: [Progress], after: [Progress]) {
  for waiting in after.filter(boat => boat.waited > 10 * ticks_per_second) {
    expect waiting.waited <= 10 * minute
    for index, was in before {
      has_taken_it = after[index].has == waiting.wants and was.has != waiting.wants
      expect not has_taken_it or was.waited + 1 >= waiting.waited
    }
  }
}

// All 14 boats are out, and the new ones share one to three runs.
fn crowded_river(edit rng: random.Rng) -> Company {
  var company = if rng.below(2) == 0 { Company(1) } else { empty_river() }
  runs = List.filled_by(1 + rng.below(3), _ => rng.sample(docks, 2))
  while company.traffic.boats.size < boat_names.size {
    ends = runs[rng.below(runs.size)]
    _ = company.draw_run(ends[0], ends[1])
  }

  company
}

test "in any crowd, no latecomer takes the water that a boat has waited ten seconds for" (
  seed: u32,
) {
  set_time_limit(480s)
  var rng = random.new(seed)
  var company = crowded_river(edit rng)
  enlargements = rng.below(3)
  var before = progress_in(company.traffic)
  for _ in 0..20 {
    for _ in 0..enlargements { obey(edit company, :enlarge(rng.below(7))) }
    for tick in 0..minute {
      company.tick()
      after = progress_in(company.traffic)
      expect_none_passed_over(before, after)
      if tick % ticks_per_second == 0 { expect_no_collision(company.traffic) }
      before = after
    }
  }
}
