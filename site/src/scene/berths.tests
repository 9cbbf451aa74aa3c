import shading { Vec2, vec2 }
import ../company/company { Company, before_drought, boat_names }
import ../draw/docks { buildings, quay }
import ../draw/pools { Pool, all_pools }
import ../draw/shapes { Shape }
import ../rules/sections { Gauge, cut }
import ../testing/orders { DockNumber, Order, obey }
import ../traffic/boat { Boat, Crossing, Phase, Stage, sailing_ticks }
import ../traffic/lanes { Lane }
import ../traffic/river { narrows }
import ./course { site_pose }
import ./formation { boat_pose }
import ./layout { barge_length, barge_width, boat_length, is_in_basin }

fn expect_afloat(points: [Vec2], pools: [Pool]) {
  aground = points.filter(at => not pools.any(pool => pool.is_within(-4, at)))
  expect aground == []
}

fn dock_works() -> List<Shape> {
  river.docks.flat_map(dock => quay(dock) + buildings(dock).filter(shape => shape.finish == :gable))
}

fn expect_clear_of(works: [Shape], points: [Vec2]) {
  wrecked = points.filter(at => works.any(shape => shape.distance(at) < 3.5))
  expect wrecked == []
}

fn expect_one_berth_each(traffic: Traffic) {
  all = berths(traffic)
  expect all.size == traffic.ledger.afloat.size
  expect Set.of(all.map(berth => berth.barge)) == traffic.ledger.afloat
}

// ## The opening traffic

// A few minutes of the opening traffic, with every lock and bend enlarged this many times.
fn watch(enlargements: Int, look: fn(Traffic)) {
  var traffic = copy Company(1).traffic
  for _ in 0..enlargements {
    for site in narrows { traffic.enlarge(site) }
  }

  for _ in 0..300 {
    for _ in 0..13 { traffic.tick() }
    look(traffic)
  }
}

test "every barge that's afloat has one berth, which is on the water" {
  set_time_limit(480s)
  pools = all_pools()
  watch(each(0, 3), traffic => {
    expect_one_berth_each(traffic)
    expect_afloat(berths(traffic).map(berth => berth.pose.at), pools)
  })
}

test "no barge lies on top of another" {
  set_time_limit(480s)
  watch(each(0..4), traffic => {
    points = berths(traffic).map(berth => berth.pose.at).sorted_by(at => at.x)
    for index, at in points {
      for other in points[index + 1..] {
        if other.x - at.x > 5 { break }
        expect (other - at).length() > 5
      }
    }
  })
}

test "no barge runs into a quay or a shed" {
  set_time_limit(480s)
  works = dock_works()
  watch(3, traffic => expect_clear_of(works, berths(traffic).map(berth => berth.pose.at)))
}

// ## Every boat at work

// A barge or a towboat as it's drawn, less a fender all round, since they may rub on a tight curve.
data Hull { pose: Pose, size: Vec2 }

const fender: F32 = 1

fn boat_hull(tow: Tow, boat: Boat) -> Hull {
  Hull { pose: boat_pose(tow, boat), size: vec2(boat_length, 8.4) - fender * 2 }
}

fn barge_hull(berth: Berth) -> Hull {
  Hull { pose: berth.pose, size: vec2(barge_length, barge_width) - 0.8 - fender * 2 }
}

fn tow_hulls(tow: Tow, boat: Boat) -> List<Hull> {
  tow_berths(tow, boat).map(barge_hull) + [boat_hull(tow, boat)]
}

fn Hull.reach(self, axis: Vec2) -> F32 {
  (@pose.facing.dot(axis).abs() * @size.x + @pose.right().dot(axis).abs() * @size.y) / 2
}

// Two rectangles are apart just if there's a gap between them along a side of one or the other.
fn are_apart(one: Hull, other: Hull) -> Bool {
  [one.pose.facing, one.pose.right(), other.pose.facing, other.pose.right()].any(
    axis => (other.pose.at - one.pose.at).dot(axis).abs() > one.reach(axis) + other.reach(axis)
  )
}

fn expect_apart(take all: List<Hull>) {
  var collisions = List<(Hull, Hull)>()
  all.sort_by(hull => hull.pose.at.x)
  for index, hull in all {
    for other in all[index + 1..] {
      if other.pose.at.x - hull.pose.at.x > boat_length { break }
      is_near = (other.pose.at.y - hull.pose.at.y).abs() < boat_length
      if is_near and not are_apart(hull, other) { collisions.push((hull, other)) }
    }
  }

  expect collisions == []
}

fn run_and_check(edit company: Company, looks: Int) {
  (pools, works) = (all_pools(), dock_works())
  for look in 0..looks {
    for _ in 0..7 { company.tick() }
    traffic = company.traffic
    var hulls = List<Hull>()
    for index, tow in traffic.ledger.tows { hulls += tow_hulls(tow, traffic.boats[index]) }
    expect_apart(hulls)

    // These checks are slower.
    if look % 8 != 0 { continue }
    moored = berths(traffic).filter(berth => berth.moored_at is not none)
    expect_apart(hulls + moored.map(barge_hull))
    expect_one_berth_each(traffic)
    expect_afloat(hulls.map(hull => hull.pose.at), pools)
    expect_clear_of(works, hulls.map(hull => hull.pose.at))

    // A press in a basin chooses its dock, so that has every moored barge, and no tow.
    expect moored.all(berth => is_in_a_basin(berth.pose.at))
    expect not hulls.any(hull => is_in_a_basin(hull.pose.at))
  }
}

fn is_in_a_basin(at: Vec2) -> Bool { layout.dock_at(at) is some(dock) and is_in_basin(dock, at) }

data Run { from: DockNumber, to: DockNumber } where from != to

test "under any orders, towboats and barges keep clear of each other, the banks and the quays" (
  runs: [Run; 7],
  orders: List<Order>,
) {
  set_time_limit(480s)
  var company = Company(1)
  for run in runs {
    _ = company.draw_run(river.docks[run.from], river.docks[run.to])
  }

  for order in orders {
    obey(edit company, order)
    run_and_check(edit company, 8)
  }

  run_and_check(edit company, 120)
}

test "hulls keep clear of each other and the shore as a Drought begins, and as it ends" (
  orders: List<Order>,
  is_ending: Bool,
) {
  set_time_limit(480s)
  var company = before_drought(if is_ending { -220 } else { 10 }, :full, 700)
  for dock in river.docks[2..] { _ = company.draw_run(dock, river.docks[0]) }
  for order in orders {
    obey(edit company, order)
    run_and_check(edit company, 8)
  }

  run_and_check(edit company, 120)
}

test "hulls keep clear of each other and the shore when all fourteen boats set out from one dock" {
  set_time_limit(480s)
  from = each(0..9)
  var company = Company(1)
  for name in boat_names { company.retire(name) }
  while not company.traffic.boats.is_empty() { company.tick() }
  for number in 0..14 {
    _ = company.draw_run(river.docks[from], river.docks[(from + 1 + number % 8) % 9])
  }

  run_and_check(edit company, 800)
}

test "full rafts clear the quay and the shed on the curve at Chalk Bluff" {
  set_time_limit(480s)
  (amber, heather) = (river.site_named("Port Amber"), river.site_named("Heather Falls"))
  var traffic = Traffic(1)
  for from in river.docks {
    for _ in 0..10 {
      traffic.load_barge(from, heather)
      traffic.load_barge(from, river.site_named("Chalk Bluff"))
    }
  }

  traffic.add_run("Ada", amber, heather)
  works = dock_works()
  while not traffic.ledger.tows[0].is_at_end() {
    traffic.tick()
    expect_clear_of(works, raft_berths(traffic, 0).map(berth => berth.pose.at))
  }
}

// ## Close quarters

fn tow_at(take route: List<Site>, step: Int, size: Int) -> Tow {
  var tow = Tow(route)
  for id in 0..size {
    tow.lash(Barge { id, dock: route[route.size - 1] }, route.size - 1)
  }

  for _ in 0..step { tow.advance() }

  tow
}

test "a boat that ties up from any anchorage is clear of a full tow that has just left" {
  (from, to) = (river.docks[each(0..9)], river.docks[each(0..9)])
  if from == to { return }
  behind = Tow(river.route(from, to))
  ahead = tow_at(behind.route, 1, 30)
  for anchorage in 0..14 {
    expect are_apart(
      boat_hull(ahead, Boat { name: "Ada", anchorage: 0, phase: :waiting }),
      boat_hull(behind, Boat { name: "Bess", anchorage, phase: :working }),
    )
  }
}

test "a section passes clear of its own raft, the banks, and full tows that wait on both sides" {
  set_time_limit(480s)
  (site, ahead, gauge) = (narrows[each(0..7)], each(1, -1), Gauge.all[each(0..4)])
  beyond = river.above(site + 1)[0]
  upbound = river.route(river.places[site - 1].downstream else 0, beyond)
  route = if ahead == 1 { upbound } else { upbound.reversed() }
  waiting = [1, 3].flat_map(step => tow_hulls(tow_at(route.reversed(), step, 30), Boat {
    name: "Bess",
    anchorage: 0,
    phase: :waiting,
  }))

  pools = all_pools().filter(pool => pool.is_within(200, site_pose(site).at))
  for size in [6, 12, 20, 25, 30] {
    (tow, sections) = (tow_at(route, 2, size), cut(size, gauge))
    for turn in 0..sections.size {
      for stage in [Stage.entering, Stage.leaving] {
        for ticks in 0..42 by 2 {
          phase = Phase.crossing(Crossing { sections, gauge, turn, stage })
          hulls = tow_hulls(tow, Boat { name: "Ada", anchorage: 0, phase, ticks })
          expect_apart(waiting + hulls)
          expect_afloat(hulls.map(hull => hull.pose.at), pools)
        }
      }
    }
  }
}

// A full tow partway from one site to the next, and the lanes that it occupies.
data Passing { occupied: List<Lane>, hulls: List<Hull> }

fn Passing.new(tow: Tow, phase: Phase, ticks: Int) -> Passing {
  boat = Boat { name: "Ada", anchorage: 0, phase, ticks }
  var occupied = lanes.occupied(tow, phase)

  // A tow doesn't stop in a fork, so as it leaves one, nobody has had time to come up behind it.
  if phase == :sailing and ticks < 4 and places[tow.route[tow.at - 1]].kind == :fork {
    occupied += lanes.needed(tow.route, tow.at - 2)
  }

  Passing { occupied, hulls: tow_hulls(tow, boat) }
}

fn every_passing() -> List<Passing> {
  var all = List<Passing>(), stretches = Set<List<Site>>()
  for route in river.docks.flat_map(
    from => river.docks.filter_map(to => river.run_between(from, to))
  ) {
    for step in 1..route.size {
      // Where a tow lies depends only on the few sites around it.
      stretch: List<Site> = route[max(step - 2, 0)..min(step + 2, route.size)]
      if stretches.has(stretch) { continue }
      stretches.add(stretch)
      tow = tow_at(route, step, 30)
      for ticks in 1..=sailing_ticks { all.push(Passing(tow, :sailing, ticks)) }
      if river.is_open_water(tow.site()) { all.push(Passing(tow, :waiting, 0)) }
    }
  }

  all
}

fn anchored_hull(dock: Site, anchorage: Int) -> Hull {
  tow = Tow(river.route(dock, river.docks[if dock == river.docks[0] { 1 } else { 0 }]))
  boat_hull(tow, Boat { name: "Bess", anchorage })
}

fn may_be_together(one: Passing, other: Passing) -> Bool {
  room = List.filled(places.size, Gauge.full)
  not one.occupied.any(lane => other.occupied.any(rival => lanes.clash(lane, rival, room)))
}

test "wherever the rules of the road let full tows be, they're clear of the shore and of all boats" {
  set_time_limit(480s)
  (all, pools, works) = (every_passing(), all_pools(), dock_works())
  anchored =
    river.docks.flat_map(dock => List.filled_by(14, anchorage => anchored_hull(dock, anchorage)))
  expect_afloat(anchored.map(hull => hull.pose.at), pools)
  for index, one in all {
    expect_apart(one.hulls + anchored)
    expect_afloat(one.hulls.map(hull => hull.pose.at), pools)
    expect_clear_of(works, one.hulls.map(hull => hull.pose.at))
    for other in all[..index] {
      is_near = (one.hulls[0].pose.at - other.hulls[0].pose.at).length() < 130
      if is_near and may_be_together(one, other) { expect_apart(one.hulls + other.hulls) }
    }
  }
}
