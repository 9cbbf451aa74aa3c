import ../company/company { Company, boat_names }
import ../testing/orders { draw_more_runs, obey, play_for }
import ./boat { ticks_per_second }

test "a tow queues behind one that's being cut up" {
  var traffic = one_run()
  traffic.add_run("Bess", fern, poppy)
  traffic.run(7)
  expect traffic.queue_at(mill_lock) == 0
  traffic.run(20)
  expect river.narrows.map(site => traffic.queue_at(site)).sum() == 1
  expect traffic.queue_at(mill_lock) == 1
}

test "a sign counts a tow that's waiting for a lock to narrow" {
  var traffic = built_to(:full, tide_lock)
  add_raft(edit traffic, "Ada", tide_lock, true)
  traffic.tick()
  traffic.begin_drought()
  add_raft(edit traffic, "Bess", tide_lock, false)
  traffic.run(5)
  expect traffic.queue_at(tide_lock) == 1
}

test "a lock or a bend that has no tow in it or beside it isn't said to hold any up" {
  set_time_limit(480s)
  var company = Company(1)
  draw_more_runs(edit company)
  for _ in 0..600 {
    play_for(edit company, 1)
    for site in narrows.filter(site => company.traffic.queue_at(site) > 0) {
      expect company.traffic.ledger.tows.any(tow => (tow.site() - site).abs() <= 1)
    }
  }
}

fn has_waited(boat: Boat, ticks: Int) -> Bool { boat.phase == :waiting and boat.ticks > ticks }

fn is_crossed(traffic: Traffic, site: Site, name: Str) -> Bool {
  index = traffic.find_boat(name) else return false
  traffic.ledger.tows[index].site() == site and traffic.boats[index].phase is :crossing(_)
}

// Plays on until a raft that's in the narrows is through, and counts the tows that had been waiting
// for four seconds and still haven't moved. It knows nothing of lanes.
fn count_stuck_for(traffic: Traffic, site: Site) -> Int {
  inside = boat_names.filter(name => is_crossed(traffic, site, name))
  var later = copy traffic, stuck = 0
  while not inside.is_empty() and inside.all(name => is_crossed(later, site, name)) {
    stuck = later.boats.count(
      boat => has_waited(boat, 4 * ticks_per_second + later.ticks - traffic.ticks)
    )
    later.tick()
  }

  stuck
}

test "a sign counts only tows that must wait for the raft that's there, and no queue goes uncounted" {
  set_time_limit(480s)
  var rng = random.new(each(0..6)), company = Company(1), counted = 0
  for _ in 0..7 {
    pair = rng.sample(docks, 2)
    _ = company.draw_run(pair[0], pair[1])
  }

  for look in 1..150 {
    play_for(edit company, 5)
    if look % 10 == 0 { obey(edit company, :enlarge(rng.below(7))) }
    traffic = company.traffic
    for site in narrows.filter(site => traffic.queue_at(site) > 0) {
      expect traffic.queue_at(site) <= count_stuck_for(traffic, site)
    }

    // If nothing else is going on, only a lock or a bend can be the cause of a wait.
    if traffic.boats.all(boat => boat.phase is :anchored | :waiting | :crossing(_)) {
      waiting = traffic.boats.count(boat => has_waited(boat, 4 * ticks_per_second))
      expect narrows.sum(site => traffic.queue_at(site)) >= waiting
      counted += waiting
    }
  }

  expect counted > 0
}
