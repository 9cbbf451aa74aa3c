import ./boat { ticks_per_second }
import ./river { site_named }

const elbow = site_named("Devil's Elbow")

// How many sections a tow is in at a site, or none if it isn't there.
fn Traffic.sections_at(self, site: Site, index: Size) -> Int? {
  if @ledger.tows[index].site() != site { return none }
  if @boats[index].phase is :crossing(crossing) { crossing.sections.size } else { 1 }
}

// ## In a Drought

test "a held bend takes a raft of 30 in four sections, while a tow that's coming the other way waits" {
  var traffic = built_to(:full, elbow)
  traffic.begin_drought()
  traffic.run(2)
  add_raft(edit traffic, "Ada", elbow, true)
  add_raft(edit traffic, "Bess", elbow, false)
  traffic.run(5)
  expect traffic.queue_at(elbow) == 1
  while traffic.ledger.tows[0].site() == elbow {
    expect traffic.sections_at(elbow, 0) == 4 and traffic.boats[1].phase == :waiting
    traffic.tick()
  }

  expect traffic.sections_at(elbow, 1) == 4 and traffic.works.built[elbow] == :full
}

test "a held place works just like one built to 3×3, and a smaller one is unaffected" {
  (site, gauge) = (narrows[each(0..7)], Gauge.all[each(0..4)])
  var dry = built_to(gauge, site)
  var wet = built_to(if gauge == :small { gauge } else { :medium }, site)
  dry.begin_drought()
  dry.run(2)
  wet.run(2)
  for (name, is_upbound, is_behind) in [
    ("Ada", true, false), ("Bess", false, false), ("Cora", true, true),
  ] {
    add_raft(edit dry, name, site, is_upbound, is_behind: is_behind)
    add_raft(edit wet, name, site, is_upbound, is_behind: is_behind)
  }

  for _ in 0..120 {
    dry.run(1)
    wet.run(1)
    expect dry.boats == wet.boats and dry.ledger.tows == wet.ledger.tows
  }
}

test "rafts that are passing as a drought begins go through whole, and the next waits for it to narrow" {
  (site, ada_ticks) = each((tide_lock, 134), (elbow, 80))
  var traffic = built_to(:full, site)
  add_raft(edit traffic, "Ada", site, false)
  add_raft(edit traffic, "Cora", site, false, is_behind: true)

  // Bess starts just before Ada is through, so Cora comes up to an empty lane.
  for _ in 0..ada_ticks - 5 { traffic.tick() }
  add_raft(edit traffic, "Bess", site, true)
  traffic.tick()
  traffic.begin_drought()
  var waited = 0
  while traffic.ledger.tows[2].site() == site
      or (traffic.ledger.tows[2].site() == site + 1 and traffic.boats[2].phase == :sailing) {
    expect traffic.standing_gauge(site) == :full and traffic.sections_at(site, 1) is none
    expect (traffic.sections_at(site, 2) else 1) == 1
    if traffic.ledger.tows[1].next_site() == site and traffic.boats[1].phase == :waiting {
      waited += 1
    }

    traffic.tick()
  }

  expect waited > 20 and traffic.standing_gauge(site) == :medium
  for _ in 0..2 * ticks_per_second {
    expect traffic.sections_at(site, 1) is none
    traffic.tick()
  }

  expect traffic.sections_at(site, 1) == 4
}

test "a raft that's partway through as Spring comes finishes in its sections, and the next goes whole" {
  site = each(tide_lock, elbow)
  var traffic = built_to(:full, site)
  traffic.begin_drought()
  add_raft(edit traffic, "Ada", site, true)
  add_raft(edit traffic, "Bess", site, false)
  while not (traffic.boats[0].phase is :crossing(crossing) and crossing.turn == 1) {
    traffic.tick()
  }

  traffic.end_drought()
  while traffic.ledger.tows[0].site() == site {
    expect traffic.sections_at(site, 0) == 4 and traffic.sections_at(site, 1) is none
    traffic.tick()
  }

  expect traffic.sections_at(site, 1) == 1 and traffic.standing_gauge(site) == :full
}

// ## Undoing

test "a raft keeps the room that it started with, and the next waits for an undone place to narrow" {
  site = each(tide_lock, elbow)

  // These are the sections that a raft of 30 goes in, with the upgrade and without it.
  (upgrade, before, after) = each(
    (Upgrade.small_to_medium, 4, 6),
    (Upgrade.medium_to_wide, 2, 4),
    (Upgrade.wide_to_full, 1, 2),
    (Upgrade.dredge_wide, 2, 4),
    (Upgrade.dredge_full, 1, 4),
  )
  var traffic = before_work(upgrade, site)
  gauge = traffic.works.allowed(site)
  work = do_work(edit traffic, site)
  room = traffic.works.allowed(site)
  add_raft(edit traffic, "Ada", site, true)
  traffic.tick()
  add_raft(edit traffic, "Bess", site, false)
  traffic.undo(site, work)
  expect traffic.works.allowed(site) == gauge and traffic.works.is_held(site) == upgrade.is_dredging
  while traffic.has_raft_in(site) {
    expect traffic.standing_gauge(site) == room and traffic.sections_at(site, 1) is none
    expect (traffic.sections_at(site, 0) else 1) == before
    traffic.tick()
  }

  for _ in 0..2 * ticks_per_second {
    expect traffic.standing_gauge(site) == gauge and traffic.sections_at(site, 1) is none
    traffic.tick()
  }

  expect traffic.sections_at(site, 1) == after
}

test "a place narrows at once round a raft that started before the work, and holds nobody up" {
  (site, upgrade) = (each(tide_lock, elbow), Upgrade.all[each(0..5)])
  var untouched = before_work(upgrade, site)
  add_raft(edit untouched, "Ada", site, true)
  add_raft(edit untouched, "Bess", site, false)
  untouched.tick()
  var undone = copy untouched
  work = do_work(edit undone, site)
  undone.run(3)
  untouched.run(3)
  undone.undo(site, work)
  for _ in 0..60 {
    expect undone.ledger.room == untouched.ledger.room and undone.boats == untouched.boats
    undone.run(1)
    untouched.run(1)
  }
}

test "an empty place takes two seconds to narrow, unless it's given the room again or never ran" {
  (site, upgrade) = (each(tide_lock, elbow), Upgrade.all[each(0..5)])
  for (is_paused, is_redone, wait) in [(false, false, 40), (false, true, 1), (true, false, 1)] {
    var traffic = before_work(upgrade, site), ticks = 0
    room = traffic.ledger.room[site]
    work = do_work(edit traffic, site)
    if not is_paused { traffic.tick() }
    traffic.undo(site, work, room_before: if is_paused { room } else { none })
    expect traffic.standing_gauge(site) == room
    if is_redone { _ = do_work(edit traffic, site) }
    add_raft(edit traffic, "Ada", site, true)
    while traffic.sections_at(site, 0) is none {
      traffic.tick()
      ticks += 1
    }

    expect ticks == wait
  }
}

test "a dredging that's undone in a pause doesn't hurry a place that had yet to narrow" {
  var untouched = built_to(:medium, tide_lock)
  add_raft(edit untouched, "Ada", tide_lock, true)
  add_raft(edit untouched, "Bess", tide_lock, false)
  untouched.tick()
  untouched.enlarge(tide_lock)
  untouched.begin_drought()
  var undone = copy untouched
  undone.dredge(tide_lock)
  undone.undo(tide_lock, :dredging, room_before: :wide)
  for _ in 0..60 {
    undone.run(1)
    untouched.run(1)
    expect undone.boats == untouched.boats
  }
}
