import ./boat { ticks_per_second }
import ./river { site_named }

const fern = site_named("Fern Hollow")
const poppy = site_named("Poppy Landing")
const marigold = site_named("Marigold")
const mill_lock = site_named("Mill Lock")

fn Traffic.run(edit self, seconds: Int) {
  for _ in 0..seconds * ticks_per_second { @tick() }
}

// The first twenty barges wait at Fern Hollow, for the two other docks of the only run.
fn one_run() -> Traffic {
  var traffic = Traffic(1)
  for _ in 0..10 {
    traffic.load_barge(fern, poppy)
    traffic.load_barge(fern, marigold)
  }

  traffic.add_run("Ada", fern, marigold)
  traffic
}

fn Traffic.seconds_to_deliver_first_twenty(edit self) -> Int {
  for second in 0..300 {
    if not @ledger.afloat.any(barge => barge.id < 20) { return second }
    @run(1)
  }

  panic("they never arrived")
}

test "a raft goes through a small lock a section at a time, and comes out as it went in" {
  var traffic = one_run()
  while traffic.ledger.tows[0].site() != mill_lock { traffic.tick() }

  before = traffic.ledger.tows[0].raft
  var lifted = List<Int>()
  while traffic.boats[0].phase is :crossing(crossing) {
    if crossing.stage == :lifting and traffic.boats[0].ticks == 0 { lifted.push(crossing.turn) }
    traffic.tick()
  }

  expect before.size == 20 and lifted == [0, 1, 2, 3]
  expect traffic.ledger.tows[0].raft == before
}

test "a larger lock gets the same barges there sooner" {
  var slow = one_run(), fast = one_run()
  for _ in 0..3 { fast.enlarge(mill_lock) }
  expect fast.seconds_to_deliver_first_twenty() + 15 < slow.seconds_to_deliver_first_twenty()
}

test "a retired boat delivers its raft before it leaves" {
  var traffic = one_run()
  traffic.run(10)
  traffic.retire(0)
  traffic.run(120)
  expect traffic.boats.is_empty() and traffic.ledger.delivered == 20
}

test "a tow queues behind one that's being cut up" {
  var traffic = one_run()
  traffic.add_run("Bess", fern, poppy)
  traffic.run(7)
  expect traffic.queue_at(mill_lock) == 0
  traffic.run(20)
  expect river.narrows.map(site => traffic.queue_at(site)).sum() == 1
  expect traffic.queue_at(mill_lock) == 1
}

test "a second chamber isn't built or used until the raft that's in midstream is through" {
  var traffic = one_run()
  traffic.add_run("Bess", poppy, fern)
  traffic.run(20)
  expect traffic.ledger.tows.map(tow => tow.site()) == [mill_lock, mill_lock - 1]
  for _ in 0..3 { traffic.enlarge(mill_lock) }
  while traffic.ledger.tows[0].site() == mill_lock {
    expect traffic.standing_gauge(mill_lock) == :wide and traffic.ledger.tows[1].site() != mill_lock
    traffic.tick()
  }

  expect traffic.standing_gauge(mill_lock) == :full and traffic.ledger.tows[1].site() == mill_lock
}

// ## In a drought

const tide_lock = site_named("Tide Lock")
const elbow = site_named("Devil's Elbow")

pub fn built_to(gauge: Gauge, site: Site) -> Traffic {
  var traffic = Traffic(1)
  while traffic.works.built[site] != gauge { traffic.enlarge(site) }

  traffic
}

// Puts a raft of 30 on the open water next to a lock or a bend, or on the open water before that.
pub fn add_raft(
  edit traffic: Traffic,
  name: Str,
  site: Site,
  is_upbound: Bool,
  is_behind: Bool = false,
) {
  head = docks.last_where(dock => river.route(0, dock).has(site)) else never
  route = if is_upbound { river.route(0, head) } else { river.route(head, 0) }
  (index, last) = (traffic.boats.size, route.size - 1)
  traffic.ledger.add_tow(route)
  traffic.boats.push(Boat { name, anchorage: index, phase: :waiting, ticks: casting_off_ticks })
  for _ in 0..30 {
    traffic.ledger.launch(route[0], route[last])
    traffic.ledger.pick_up(index, traffic.ledger.fleets[route[0]].size - 1, last)
  }

  next_to = (route.find(site) else never) - 1
  step = if is_behind {
    route[..next_to].find_last_where(river.is_open_water) else never
  } else {
    next_to
  }

  for _ in 0..step { traffic.ledger.advance(index) }
}

// How many sections a tow is in at a site, or none if it isn't there.
fn Traffic.sections_at(self, site: Site, index: Size) -> Int? {
  if @ledger.tows[index].site() != site { return none }
  if @boats[index].phase is :crossing(crossing) { crossing.sections.size } else { 1 }
}

test "a held bend takes a raft of 30 in four sections, while a tow that's coming the other way waits" {
  var traffic = built_to(:full, elbow)
  traffic.begin_drought()
  traffic.run(2)
  add_raft(edit traffic, "Ada", elbow, true)
  add_raft(edit traffic, "Bess", elbow, false)
  traffic.run(5)
  expect traffic.queue_at(elbow) == 1
  while traffic.ledger.tows[0].site() == elbow {
    expect traffic.sections_at(elbow, 0) == 4 and traffic.boats[1].phase == :waiting
    traffic.tick()
  }

  expect traffic.sections_at(elbow, 1) == 4 and traffic.works.built[elbow] == :full
}

test "a held place works just like one built to 3×3, and a smaller one is unaffected" {
  (site, gauge) = (narrows[each(0..7)], Gauge.all[each(0..4)])
  var dry = built_to(gauge, site)
  var wet = built_to(if gauge == :small { gauge } else { :medium }, site)
  dry.begin_drought()
  dry.run(2)
  wet.run(2)
  for (name, is_upbound, is_behind) in [
    ("Ada", true, false), ("Bess", false, false), ("Cora", true, true),
  ] {
    add_raft(edit dry, name, site, is_upbound, is_behind: is_behind)
    add_raft(edit wet, name, site, is_upbound, is_behind: is_behind)
  }

  for _ in 0..120 {
    dry.run(1)
    wet.run(1)
    expect dry.boats == wet.boats and dry.ledger.tows == wet.ledger.tows
  }
}

test "rafts that are passing as a drought begins go through whole, and the next waits for it to narrow" {
  (site, ada_ticks) = each((tide_lock, 134), (elbow, 80))
  var traffic = built_to(:full, site)
  add_raft(edit traffic, "Ada", site, false)
  add_raft(edit traffic, "Cora", site, false, is_behind: true)

  // Bess starts just before Ada is through, so Cora comes up to an empty lane.
  for _ in 0..ada_ticks - 5 { traffic.tick() }
  add_raft(edit traffic, "Bess", site, true)
  traffic.tick()
  traffic.begin_drought()
  var waited = 0
  while traffic.ledger.tows[2].site() == site
      or (traffic.ledger.tows[2].site() == site + 1 and traffic.boats[2].phase == :sailing) {
    expect traffic.standing_gauge(site) == :full and traffic.sections_at(site, 1) is none
    expect (traffic.sections_at(site, 2) else 1) == 1
    if traffic.ledger.tows[1].next_site() == site and traffic.boats[1].phase == :waiting {
      waited += 1
    }

    traffic.tick()
  }

  expect waited > 20 and traffic.standing_gauge(site) == :medium
  for _ in 0..2 * ticks_per_second {
    expect traffic.sections_at(site, 1) is none
    traffic.tick()
  }

  expect traffic.sections_at(site, 1) == 4
}

test "a raft that's partway through as Spring comes finishes in its sections, and the next goes whole" {
  site = each(tide_lock, elbow)
  var traffic = built_to(:full, site)
  traffic.begin_drought()
  add_raft(edit traffic, "Ada", site, true)
  add_raft(edit traffic, "Bess", site, false)
  while not (traffic.boats[0].phase is :crossing(crossing) and crossing.turn == 1) {
    traffic.tick()
  }

  traffic.end_drought()
  while traffic.ledger.tows[0].site() == site {
    expect traffic.sections_at(site, 0) == 4 and traffic.sections_at(site, 1) is none
    traffic.tick()
  }

  expect traffic.sections_at(site, 1) == 1 and traffic.standing_gauge(site) == :full
}

test "a sign counts a tow that's waiting for a lock to narrow" {
  var traffic = built_to(:full, tide_lock)
  add_raft(edit traffic, "Ada", tide_lock, true)
  traffic.tick()
  traffic.begin_drought()
  add_raft(edit traffic, "Bess", tide_lock, false)
  traffic.run(5)
  expect traffic.queue_at(tide_lock) == 1
}

// ## Undoing

// Five works give a place more room: the three enlargements, and then dredging at 5×3 and at 5×6.
pub fn before_work(number: Int, site: Site) -> Traffic {
  var traffic = built_to([Gauge.small, :medium, :wide, :wide, :full][number], site)
  if number >= 3 { traffic.begin_drought() }
  traffic.run(3)
  traffic
}

pub fn do_work(edit traffic: Traffic, site: Site) -> Work {
  if traffic.works.is_held(site) {
    traffic.dredge(site)
    return :dredging
  }

  from = traffic.works.built[site]
  traffic.enlarge(site)
  :enlargement(from)
}

test "a raft keeps the room that it started with, and the next waits for an undone place to narrow" {
  site = each(tide_lock, elbow)
  (number, before, after) = each((0, 4, 6), (1, 2, 4), (2, 1, 2), (3, 2, 4), (4, 1, 4))
  var traffic = before_work(number, site)
  gauge = traffic.works.allowed(site)
  work = do_work(edit traffic, site)
  room = traffic.works.allowed(site)
  add_raft(edit traffic, "Ada", site, true)
  traffic.tick()
  add_raft(edit traffic, "Bess", site, false)
  traffic.undo(site, work)
  expect traffic.works.allowed(site) == gauge and traffic.works.is_held(site) == (number >= 3)
  while traffic.has_raft_in(site) {
    expect traffic.standing_gauge(site) == room and traffic.sections_at(site, 1) is none
    expect (traffic.sections_at(site, 0) else 1) == before
    traffic.tick()
  }

  for _ in 0..2 * ticks_per_second {
    expect traffic.standing_gauge(site) == gauge and traffic.sections_at(site, 1) is none
    traffic.tick()
  }

  expect traffic.sections_at(site, 1) == after
}

test "a place narrows at once round a raft that started before the work, and holds nobody up" {
  (site, number) = (each(tide_lock, elbow), each(0..5))
  var untouched = before_work(number, site)
  add_raft(edit untouched, "Ada", site, true)
  add_raft(edit untouched, "Bess", site, false)
  untouched.tick()
  var undone = copy untouched
  work = do_work(edit undone, site)
  undone.run(3)
  untouched.run(3)
  undone.undo(site, work)
  for _ in 0..60 {
    expect undone.ledger.room == untouched.ledger.room and undone.boats == untouched.boats
    undone.run(1)
    untouched.run(1)
  }
}

test "an empty place takes two seconds to narrow, unless it's given the room again or never ran" {
  (site, number) = (each(tide_lock, elbow), each(0..5))
  for (is_paused, is_redone, wait) in [(false, false, 40), (false, true, 1), (true, false, 1)] {
    var traffic = before_work(number, site), ticks = 0
    room = traffic.ledger.room[site]
    work = do_work(edit traffic, site)
    if not is_paused { traffic.tick() }
    traffic.undo(site, work, room_before: if is_paused { room } else { none })
    expect traffic.standing_gauge(site) == room
    if is_redone { _ = do_work(edit traffic, site) }
    add_raft(edit traffic, "Ada", site, true)
    while traffic.sections_at(site, 0) is none {
      traffic.tick()
      ticks += 1
    }

    expect ticks == wait
  }
}

test "a dredging that's undone in a pause doesn't hurry a place that had yet to narrow" {
  var untouched = built_to(:medium, tide_lock)
  add_raft(edit untouched, "Ada", tide_lock, true)
  add_raft(edit untouched, "Bess", tide_lock, false)
  untouched.tick()
  untouched.enlarge(tide_lock)
  untouched.begin_drought()
  var undone = copy untouched
  undone.dredge(tide_lock)
  undone.undo(tide_lock, :dredging, room_before: :wide)
  for _ in 0..60 {
    undone.run(1)
    untouched.run(1)
    expect undone.boats == untouched.boats
  }
}
