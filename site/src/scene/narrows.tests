import ../draw/locks { lock_shapes }
import ../rules/tow { Barge }
import ../traffic/boat { ticks_per_second }
import ../traffic/company { Company }
import ../traffic/river { docks, site_named }
import ./scene { Scene }

// Points all over a barge as it's drawn, which is a little smaller than its room in a raft.
fn points_on(barge: Pose) -> List<Vec2> {
  var points = List<Vec2>()
  for eighth in -4..=4 {
    for side in -1..=1 {
      ahead = (barge_length - 0.8) * F32(eighth) / 8
      points.push(barge.moved(ahead, (barge_width - 0.8) * F32(side) / 2).at)
    }
  }

  points
}

// This goes by the shapes that are drawn, and knows nothing of which chamber a tow should use.
fn expect_barges_clear_of(lock: Narrows, scene: Scene) {
  (shapes, center) = (lock_shapes(lock), site_pose(lock.site).at)
  for _, floating in scene.flotilla.barges {
    if (floating.glide.pose.at - center).length() > 70 { continue }
    for point in points_on(floating.glide.pose) {
      beneath = shapes.last_where(shape => shape.distance(point) < 0) else continue
      expect beneath.finish is :pool | :rapids
    }
  }
}

// A door that's wide open has the same level of water on both sides.
fn expect_water_held_by(lock: Narrows) {
  for chamber in [lock.upbound, lock.downbound] {
    expect chamber.lower_door == 0 or chamber.upper_door == 0
    expect chamber.lower_door < 1 or chamber.level == 0
    expect chamber.upper_door < 1 or chamber.level == 1
  }
}

fn Narrows.shuts_in(self, at: Vec2) -> Bool {
  [(true, @upbound), (false, @downbound)].any(((is_upbound, chamber)) => {
    offset = @channel_pose(is_upbound).offset_of(at).abs()
    is_inside = offset.x < @size.x / 2 and offset.y < @size.y / 2
    is_inside and chamber.lower_door == 0 and chamber.upper_door == 0
  })
}

// Each lock, and the ends of a run that goes through it.
table Lock | title: Str    | below: Str      | above: Str {
  tide     | "Tide Lock"   | "Port Amber"    | "Heather Falls"
  high     | "High Lock"   | "Port Amber"    | "Heather Falls"
  mill     | "Mill Lock"   | "Heather Falls" | "Fern Hollow"
  quarry   | "Quarry Lock" | "Port Amber"    | "Marigold"
}

// One tow's way through a lock. `shut_in` has the barges that have been behind both of its doors.
data Lockage { site: Site, traffic: Traffic, scene: Scene, shut_in: Set<Barge> = Set() }

// The tow has just reached the lock. It has `load` barges from each dock behind it for each dock
// that's ahead.
fn Lockage.new(lock: Lock, gauge: Gauge, is_upbound: Bool, load: Int) -> Lockage {
  (site, below, above) = (site_named(lock.title), site_named(lock.below), site_named(lock.above))
  (first, last) = if is_upbound { (below, above) } else { (above, below) }
  var traffic = Traffic(1)
  while traffic.ledger.gauges[site] != gauge { traffic.enlarge(site) }
  for from in docks_between(first, site) {
    for to in docks_between(site, last) {
      for _ in 0..load { traffic.load_barge(from, to) }
    }
  }

  traffic.add_run("Ada", first, last)
  while traffic.ledger.tows[0].site() != site { traffic.tick() }

  Lockage { site, scene: Scene(traffic), traffic }
}

fn docks_between(from: Site, to: Site) -> List<Site> {
  river.route(from, to).filter(site => docks.has(site))
}

fn Lockage.tick_and_check(edit self) {
  @traffic.tick()
  @scene.follow(@traffic, 1 / F32(ticks_per_second))
  lock = @scene.narrows.first_where(narrows => narrows.site == @site) else panic("it isn't shown")
  expect_barges_clear_of(lock, @scene)
  expect_water_held_by(lock)
  for barge, floating in @scene.flotilla.barges {
    if lock.shuts_in(floating.glide.pose.at) { @shut_in.add(barge) }
  }
}

test "at any size and either way, a lock shuts each barge in, and no wall or door touches it" {
  set_time_limit(480s)
  var lockage = Lockage(Lock.all[each(0..4)], Gauge.all[each(0..4)], each(true, false), each(2, 10))
  barges = Set.of(lockage.traffic.ledger.tows[0].raft.map(lashed => lashed.barge))
  while lockage.traffic.boats[0].phase is :crossing(_) { lockage.tick_and_check() }

  expect barges.size >= 4 and lockage.shut_in == barges
}

test "so does a lock that's enlarged partway through a crossing, by one size or several" {
  set_time_limit(480s)
  (gauge, enlargements) =
    each((Gauge.small, 1), (Gauge.small, 3), (Gauge.medium, 1), (Gauge.medium, 2), (Gauge.wide, 1))
  var lockage = Lockage(:high, gauge, each(true, false), 10)

  // This comes at each stage of the first two sections' turns.
  for _ in 0..each(0..16) * 17 { lockage.tick_and_check() }
  for _ in 0..enlargements { lockage.traffic.enlarge(lockage.site) }
  while lockage.traffic.boats[0].phase is :crossing(_) {
    expect lockage.scene.tugs.count(tug => tug.site == lockage.site) == 2
    lockage.tick_and_check()
  }

  for _ in 0..ticks_per_second { lockage.tick_and_check() }

  expect lockage.shut_in.size == 30
}

test "barges keep clear of locks that grow in busy traffic, until tows meet in their two chambers" {
  set_time_limit(480s)
  var traffic = copy Company(each(1..4)).traffic
  var scene = Scene(traffic), meetings = 0
  for tick in 1..4000 {
    if tick % 50 == 0 {
      for site in river.narrows { traffic.enlarge(site) }
    }

    traffic.tick()
    scene.follow(traffic, 1 / F32(ticks_per_second))
    for lock in scene.narrows.filter(narrows => river.places[narrows.site].kind == :lock) {
      expect_barges_clear_of(lock, scene)
      expect_water_held_by(lock)
      if traffic.ledger.tows.count(tow => tow.site() == lock.site) == 2 { meetings += 1 }
    }
  }

  expect meetings > 100
}

test "a section leaves Mill Lock without touching its wall, at 60 frames a second" {
  set_time_limit(480s)
  var lockage = Lockage(:mill, :small, false, 10)
  while lockage.traffic.boats[0].phase is :crossing(_) {
    lockage.traffic.tick()
    for _ in 0..3 {
      lockage.scene.follow(lockage.traffic, 1 / F32(60))
      for lock in lockage.scene.narrows { expect_barges_clear_of(lock, lockage.scene) }
    }
  }
}
