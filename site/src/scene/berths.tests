import shading { Vec2, vec2 }
import ../draw/docks { buildings, quay }
import ../draw/pools { Pool, all_pools }
import ../draw/shapes { Shape }
import ../rules/sections { Gauge, cut }
import ../traffic/boat { Boat, Crossing, Stage }
import ../traffic/company { Company, boat_names }
import ../traffic/orders { DockNumber, Order, obey }
import ../traffic/river { narrows }
import ./formation { boat_pose }
import ./layout { barge_length, barge_width, boat_length }

fn expect_afloat(points: [Vec2], pools: [Pool]) {
  aground = points.filter(at => not pools.any(pool => pool.is_within(-4, at)))
  expect aground == []
}

fn dock_works() -> List<Shape> {
  river.docks.flat_map(dock => quay(dock) + buildings(dock).filter(shape => shape.finish == :gable))
}

fn expect_clear_of(works: [Shape], points: [Vec2]) {
  wrecked = points.filter(at => works.any(shape => shape.distance(at) < 3.5))
  expect wrecked == []
}

fn expect_one_berth_each(traffic: Traffic) {
  all = berths(traffic)
  expect all.size == traffic.ledger.afloat.size
  expect Set.of(all.map(berth => berth.barge)) == traffic.ledger.afloat
}

// ## The opening traffic

// A few minutes of the opening traffic, with every lock and bend enlarged this many times.
fn watch(enlargements: Int, look: fn(Traffic)) {
  var traffic = copy Company(1).traffic
  for _ in 0..enlargements {
    for site in narrows { traffic.enlarge(site) }
  }

  for _ in 0..300 {
    for _ in 0..13 { traffic.tick() }
    look(traffic)
  }
}

test "every barge that's afloat has one berth, which is on the water" {
  set_time_limit(480s)
  pools = all_pools()
  watch(each(0, 3), traffic => {
    expect_one_berth_each(traffic)
    expect_afloat(berths(traffic).map(berth => berth.pose.at), pools)
  })
}

test "no barge lies on top of another" {
  set_time_limit(480s)
  watch(each(0..4), traffic => {
    points = berths(traffic).map(berth => berth.pose.at).sorted_by(at => at.x)
    for index, at in points {
      for other in points[index + 1..] {
        if other.x - at.x > 5 { break }
        expect (other - at).length() > 5
      }
    }
  })
}

test "no barge runs into a quay or a shed" {
  set_time_limit(480s)
  works = dock_works()
  watch(3, traffic => expect_clear_of(works, berths(traffic).map(berth => berth.pose.at)))
}

// ## Every boat at work

// A barge or a towboat as it's drawn, less a fender all round, since they may rub on a tight curve.
data Hull { pose: Pose, size: Vec2 }

const fender: F32 = 1

fn boat_hull(tow: Tow, boat: Boat) -> Hull {
  Hull { pose: boat_pose(tow, boat), size: vec2(boat_length, 8.4) - fender * 2 }
}

fn barge_hull(berth: Berth) -> Hull {
  Hull { pose: berth.pose, size: vec2(barge_length, barge_width) - 0.8 - fender * 2 }
}

fn tow_hulls(tow: Tow, boat: Boat) -> List<Hull> {
  tow_berths(tow, boat).map(barge_hull) + [boat_hull(tow, boat)]
}

fn Hull.reach(self, axis: Vec2) -> F32 {
  (@pose.facing.dot(axis).abs() * @size.x + @pose.right().dot(axis).abs() * @size.y) / 2
}

// Two rectangles are apart just if there's a gap between them along a side of one or the other.
fn are_apart(one: Hull, other: Hull) -> Bool {
  [one.pose.facing, one.pose.right(), other.pose.facing, other.pose.right()].any(
    axis => (other.pose.at - one.pose.at).dot(axis).abs() > one.reach(axis) + other.reach(axis)
  )
}

fn expect_apart(take all: List<Hull>) {
  var collisions = List<(Hull, Hull)>()
  all.sort_by(hull => hull.pose.at.x)
  for index, hull in all {
    for other in all[index + 1..] {
      if other.pose.at.x - hull.pose.at.x > boat_length { break }
      is_near = (other.pose.at.y - hull.pose.at.y).abs() < boat_length
      if is_near and not are_apart(hull, other) { collisions.push((hull, other)) }
    }
  }

  expect collisions == []
}

fn run_and_check(edit company: Company, looks: Int) {
  (pools, works) = (all_pools(), dock_works())
  for look in 0..looks {
    for _ in 0..7 { company.tick() }
    traffic = company.traffic
    var hulls = List<Hull>()
    for index, tow in traffic.ledger.tows { hulls += tow_hulls(tow, traffic.boats[index]) }
    expect_apart(hulls)

    // These checks are slower.
    if look % 8 != 0 { continue }
    moored = berths(traffic).filter(berth => berth.moored_at is not none)
    expect_apart(hulls + moored.map(barge_hull))
    expect_one_berth_each(traffic)
    expect_afloat(hulls.map(hull => hull.pose.at), pools)
    expect_clear_of(works, hulls.map(hull => hull.pose.at))
  }
}

data Run { from: DockNumber, to: DockNumber } where from != to

test "under any orders, towboats and barges keep clear of each other, the banks and the quays" (
  runs: [Run; 7],
  orders: List<Order>,
) {
  set_time_limit(480s)
  var company = Company(1)
  for run in runs {
    _ = company.draw_run(river.docks[run.from], river.docks[run.to])
  }

  for order in orders {
    obey(edit company, order)
    run_and_check(edit company, 8)
  }

  run_and_check(edit company, 120)
}

test "so they do when all fourteen boats set out from one dock" {
  set_time_limit(480s)
  from = each(0..9)
  var company = Company(1)
  for name in boat_names { company.retire(name) }
  while not company.traffic.boats.is_empty() { company.tick() }
  for number in 0..14 {
    _ = company.draw_run(river.docks[from], river.docks[(from + 1 + number % 8) % 9])
  }

  run_and_check(edit company, 800)
}

test "full rafts clear the quay and the shed on the curve at Chalk Bluff" {
  set_time_limit(480s)
  (amber, heather) = (river.site_named("Port Amber"), river.site_named("Heather Falls"))
  var traffic = Traffic(1)
  for from in river.docks {
    for _ in 0..10 {
      traffic.load_barge(from, heather)
      traffic.load_barge(from, river.site_named("Chalk Bluff"))
    }
  }

  traffic.add_run("Ada", amber, heather)
  works = dock_works()
  while not traffic.ledger.tows[0].is_at_end() {
    traffic.tick()
    expect_clear_of(works, raft_berths(traffic, 0).map(berth => berth.pose.at))
  }
}

// ## Close quarters

fn tow_at(take route: List<Site>, step: Int, size: Int) -> Tow {
  var tow = Tow(route)
  for id in 0..size {
    tow.lash(Barge { id, dock: route[route.size - 1] }, route.size - 1)
  }

  for _ in 0..step { tow.advance() }

  tow
}

test "a boat that ties up from any anchorage is clear of a full tow that has just left" {
  (from, to) = (river.docks[each(0..9)], river.docks[each(0..9)])
  if from == to { return }
  behind = Tow(river.route(from, to))
  ahead = tow_at(behind.route, 1, 30)
  for anchorage in 0..14 {
    expect are_apart(
      boat_hull(ahead, Boat { name: "Ada", anchorage: 0, phase: :waiting }),
      boat_hull(behind, Boat { name: "Bess", anchorage, phase: :working }),
    )
  }
}

test "a section passes clear of its own raft, and of full tows that wait on both sides" {
  set_time_limit(480s)
  (site, ahead, gauge) = (narrows[each(0..7)], each(1, -1), Gauge.all[each(0..4)])
  beyond = river.above(site + 1)[0]
  upbound = river.route(river.places[site - 1].downstream else 0, beyond)
  route = if ahead == 1 { upbound } else { upbound.reversed() }
  waiting = [1, 3].flat_map(step => tow_hulls(tow_at(route.reversed(), step, 30), Boat {
    name: "Bess",
    anchorage: 0,
    phase: :waiting,
  }))

  for size in [6, 12, 20, 25, 30] {
    (tow, sections) = (tow_at(route, 2, size), cut(size, gauge))
    for turn in 0..sections.size {
      for stage in [Stage.entering, Stage.leaving] {
        for ticks in 0..42 by 2 {
          crossing = Crossing { sections, gauge, turn, stage }
          expect_apart(
            waiting + tow_hulls(tow, Boat {
              name: "Ada",
              anchorage: 0,
              phase: :crossing(crossing),
              ticks,
            })
          )
        }
      }
    }
  }
}
