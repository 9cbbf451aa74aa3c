import ./boat { ticks_per_second }
import ./river { site_named }

const fern = site_named("Fern Hollow")
const poppy = site_named("Poppy Landing")
const marigold = site_named("Marigold")
const tide_lock = site_named("Tide Lock")
const mill_lock = site_named("Mill Lock")

fn Traffic.run(edit self, seconds: Int) {
  for _ in 0..seconds * ticks_per_second { @tick() }
}

// The first twenty barges wait at Fern Hollow, for the two other docks of the only run.
fn one_run() -> Traffic {
  var traffic = Traffic(1)
  for _ in 0..10 {
    traffic.load_barge(fern, poppy)
    traffic.load_barge(fern, marigold)
  }

  traffic.add_run("Ada", fern, marigold)
  traffic
}

fn Traffic.seconds_to_deliver_first_twenty(edit self) -> Int {
  for second in 0..300 {
    if not @ledger.afloat.any(barge => barge.id < 20) { return second }
    @run(1)
  }

  panic("they never arrived")
}

test "a raft goes through a small lock a section at a time, and comes out as it went in" {
  var traffic = one_run()
  while traffic.ledger.tows[0].site() != mill_lock { traffic.tick() }

  before = traffic.ledger.tows[0].raft
  var lifted = List<Int>()
  while traffic.boats[0].phase is :crossing(crossing) {
    if crossing.stage == :lifting and traffic.boats[0].ticks == 0 { lifted.push(crossing.turn) }
    traffic.tick()
  }

  expect before.size == 20 and lifted == [0, 1, 2, 3]
  expect traffic.ledger.tows[0].raft == before
}

test "a larger lock gets the same barges there sooner" {
  var slow = one_run(), fast = one_run()
  for _ in 0..3 { fast.enlarge(mill_lock) }
  expect fast.seconds_to_deliver_first_twenty() + 15 < slow.seconds_to_deliver_first_twenty()
}

test "a retired boat delivers its raft before it leaves" {
  var traffic = one_run()
  traffic.run(10)
  traffic.retire(0)
  traffic.run(120)
  expect traffic.boats.is_empty() and traffic.ledger.delivered == 20
}

test "a second chamber isn't built or used until the raft that's in midstream is through" {
  var traffic = one_run()
  traffic.add_run("Bess", poppy, fern)
  traffic.run(20)
  expect traffic.ledger.tows.map(tow => tow.site()) == [mill_lock, mill_lock - 1]
  for _ in 0..3 { traffic.enlarge(mill_lock) }
  while traffic.ledger.tows[0].site() == mill_lock {
    expect traffic.standing_gauge(mill_lock) == :wide and traffic.ledger.tows[1].site() != mill_lock
    traffic.tick()
  }

  expect traffic.standing_gauge(mill_lock) == :full and traffic.ledger.tows[1].site() == mill_lock
}
