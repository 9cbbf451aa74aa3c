import ../company/company { Company }
import ../draw/chart { Ground }
import ../draw/locks { lock_shapes }
import ../draw/shapes { Shape }
import ../draw/shoals { Shoal }
import ../draw/vessels { vessel_shapes }
import ../rules/tow { Barge }
import ../traffic/boat { ticks_per_second }
import ../traffic/river { docks, site_named }
import ../traffic/traffic { Upgrade, add_raft, before_work, built_to, do_work }
import ../world { World }
import ./scene { Scene }

// Every barge, towboat and tug as it's drawn. Only a hull casts a shadow.
fn hulls_of(scene: Scene) -> List<Shape> { vessel_shapes(scene).filter(shape => shape.height > 0) }

fn points_on(hull: Shape) -> List<Vec2> {
  var points = List<Vec2>()
  for eighth in -4..=4 {
    for side in -1..=1 {
      points.push(hull.pose.moved(hull.size.x * F32(eighth) / 8, hull.size.y * F32(side) / 2).at)
    }
  }

  // A boat's corners are rounded off.
  points.filter(point => hull.distance(point) < 0.3)
}

// This goes by what's drawn, and knows nothing of which channel a tow should use.
fn expect_clear_of(narrows: Narrows, hulls: [Shape]) {
  center = site_pose(narrows.site).at
  points = hulls.filter(hull => (hull.pose.at - center).length() < 80).flat_map(points_on)
  if places[narrows.site].kind == :lock {
    shapes = lock_shapes(narrows)
    expect points.filter(point => is_built_on(shapes, point)) == []
  } else {
    shoal = Shoal(narrows)
    expect points.filter(point => is_dry(shoal, point)) == []
  }
}

fn is_built_on(lock: [Shape], at: Vec2) -> Bool {
  top = lock.last_where(shape => shape.distance(at) < 0) else return false
  top.finish is not :pool | :rapids
}

fn is_dry(shoal: Shoal, at: Vec2) -> Bool {
  midstream = Ground { depth: 50, sunward_depth: 50, woodland: 0, mottle: 0 }
  shoal.color_at(at, midstream, 0.01).a > 0.9
}

// A door that's wide open has the same level of water on both sides.
fn expect_watertight(lock: Narrows) {
  for chamber in [lock.upbound, lock.downbound] {
    expect chamber.lower_door == 0 or chamber.upper_door == 0
    expect chamber.lower_door < 1 or chamber.level == 0
    expect chamber.upper_door < 1 or chamber.level == 1
  }
}

fn Narrows.shuts_in(self, at: Vec2) -> Bool {
  [(true, @upbound), (false, @downbound)].any(((is_upbound, chamber)) => {
    offset = @channel_pose(is_upbound).offset_of(at).abs()
    is_inside = offset.x < @size.x / 2 and offset.y < @size.y / 2
    is_inside and chamber.lower_door == 0 and chamber.upper_door == 0
  })
}

// Each lock and bend, and the ends of a run that goes through it.
table Reach | title: Str      | below: Str      | above: Str {
  tide      | "Tide Lock"     | "Port Amber"    | "Heather Falls"
  high      | "High Lock"     | "Port Amber"    | "Heather Falls"
  mill      | "Mill Lock"     | "Heather Falls" | "Fern Hollow"
  quarry    | "Quarry Lock"   | "Port Amber"    | "Marigold"
  elbow     | "Devil's Elbow" | "Port Amber"    | "Heather Falls"
  heron     | "Heron Bend"    | "Heather Falls" | "Rosebank"
  otter     | "Otter Bend"    | "Port Amber"    | "Mint Creek"
}

const all_locks: List<Reach> = [:tide, :high, :mill, :quarry]
const all_bends: List<Reach> = [:elbow, :heron, :otter]

// One tow's way through a lock or a bend. `shut_in` has the barges that have been behind both of a
// lock's doors.
data Lockage { site: Site, traffic: Traffic, scene: Scene, shut_in: Set<Barge> = Set() }

// The tow has just reached the narrows. It has `load` barges from each dock behind it for each dock
// that's ahead, up to `most` in all.
fn Lockage.new(reach: Reach, gauge: Gauge, is_upbound: Bool, load: Int, most: Int = 30) -> Lockage {
  site = site_named(reach.title)
  (below, above) = (site_named(reach.below), site_named(reach.above))
  (first, last) = if is_upbound { (below, above) } else { (above, below) }
  var traffic = Traffic(1)
  while traffic.ledger.room[site] != gauge { traffic.enlarge(site) }
  for from in docks_between(first, site) {
    for to in docks_between(site, last) {
      for _ in 0..load { traffic.load_barge(from, to) }
    }
  }

  traffic.add_run("Ada", first, last)
  ahead = docks_between(site, last)
  while traffic.ledger.tows[0].site() != site {
    traffic.tick()

    // A boat that's retiring takes no more barges.
    aboard = traffic.ledger.tows[0].raft.count(lashed => ahead.has(lashed.barge.dock))
    if aboard == most and not traffic.boats[0].is_retiring { traffic.retire(0) }
  }

  Lockage { site, scene: Scene(traffic), traffic }
}

fn docks_between(from: Site, to: Site) -> List<Site> {
  river.route(from, to).filter(site => docks.has(site))
}

fn Lockage.tick_and_check(edit self, frames: Int = 1) {
  @traffic.tick()
  for _ in 0..frames {
    @scene.follow(@traffic, 1 / F32(ticks_per_second * frames))
    @check()
  }
}

fn Lockage.check(edit self) {
  narrows = @shown()
  expect_clear_of(narrows, hulls_of(@scene))
  if places[@site].kind != :lock { return }
  expect_watertight(narrows)
  for barge, floating in @scene.flotilla.barges {
    if narrows.shuts_in(floating.glide.pose.at) { @shut_in.add(barge) }
  }
}

// A load, and the frames in each tick. What glides cuts corners more at a higher frame rate.
fn each_load_and_frames() -> (Int, Int) { each((2, 1), (10, 1), (1, 3), (6, 3), (2, 6), (10, 6)) }

test "at any size and either way, no barge, towboat or tug lies on a bend's sandbars" {
  set_time_limit(480s)
  (load, frames) = each_load_and_frames()
  var lockage = Lockage(all_bends[each(0..3)], Gauge.all[each(0..4)], each(true, false), load)
  while lockage.traffic.ledger.tows[0].site() == lockage.site {
    lockage.tick_and_check(frames: frames)
  }

  for _ in 0..ticks_per_second { lockage.tick_and_check(frames: frames) }
}

test "at any size and either way, a lock shuts each barge in, and no wall or door touches a hull" {
  set_time_limit(480s)
  (load, frames) = each_load_and_frames()
  var lockage = Lockage(all_locks[each(0..4)], Gauge.all[each(0..4)], each(true, false), load)
  barges = Set.of(lockage.traffic.ledger.tows[0].raft.map(lashed => lashed.barge))
  while lockage.traffic.boats[0].phase is :crossing(_) { lockage.tick_and_check(frames: frames) }

  expect barges.size >= 2 * load and lockage.shut_in == barges
}

test "a lock that's enlarged partway through a crossing shuts each barge in, and touches no hull" {
  set_time_limit(480s)
  (gauge, enlargements) =
    each((Gauge.small, 1), (Gauge.small, 3), (Gauge.medium, 1), (Gauge.medium, 2), (Gauge.wide, 1))
  var lockage = Lockage(:high, gauge, each(true, false), 10)

  // This comes at each stage of the first two sections' turns.
  for _ in 0..each(0..16) * 17 { lockage.tick_and_check() }
  for _ in 0..enlargements { lockage.traffic.enlarge(lockage.site) }
  while lockage.traffic.boats[0].phase is :crossing(_) {
    expect lockage.scene.tugs.count(tug => tug.site == lockage.site) == 2
    lockage.tick_and_check()
  }

  for _ in 0..ticks_per_second { lockage.tick_and_check() }

  expect lockage.shut_in.size == 30
}

test "hulls keep clear of narrows that grow in busy traffic, until tows meet in two chambers" {
  set_time_limit(480s)
  var traffic = copy Company(each(1..4)).traffic
  var scene = Scene(traffic), meetings = 0
  for tick in 1..4000 {
    if tick % 50 == 0 {
      for site in river.narrows { traffic.enlarge(site) }
    }

    traffic.tick()
    scene.follow(traffic, 1 / F32(ticks_per_second))
    hulls = hulls_of(scene)
    for narrows in scene.narrows { expect_clear_of(narrows, hulls) }
    for lock in scene.narrows.filter(narrows => river.places[narrows.site].kind == :lock) {
      expect_watertight(lock)
      if traffic.ledger.tows.count(tow => tow.site() == lock.site) == 2 { meetings += 1 }
    }
  }

  expect meetings > 100
}

test "whatever the shape of its last section, a towboat gets through the smallest channels" {
  set_time_limit(480s)
  var lockage = Lockage(Reach.all[each(0..7)], :small, each(true, false), 10, most: each(1..=30))
  while lockage.traffic.boats[0].phase is :crossing(crossing) and not crossing.is_last_turn() {
    lockage.traffic.tick()
  }

  lockage.scene = Scene(lockage.traffic)
  while lockage.traffic.boats[0].phase is :crossing(_) { lockage.tick_and_check(frames: 3) }
}

test "a section leaves Mill Lock without touching its wall, at 60 frames a second" {
  set_time_limit(480s)
  var lockage = Lockage(:mill, :small, false, 10)
  while lockage.traffic.boats[0].phase is :crossing(_) { lockage.tick_and_check(frames: 3) }
}

// ## In a drought

fn Lockage.shown(self) -> Narrows {
  @scene.narrows.first_where(shown => shown.site == @site) else panic("it isn't shown")
}

fn Lockage.has_passed(self, index: Size) -> Bool {
  tow = @traffic.ledger.tows[index]
  not tow.route[tow.at - 1..].has(@site)
}

test "rafts that pass as a drought begins are clear, and the next finds it narrowed, with its tugs" {
  set_time_limit(480s)
  (site, gauge) = (river.narrows[each(0..7)], each(Gauge.wide, Gauge.full))
  (is_upbound, frames) = each((true, 1), (false, 1), (true, 6), (false, 6))
  var traffic = built_to(gauge, site)
  add_raft(edit traffic, "Ada", site, is_upbound)
  var lockage = Lockage { site, scene: Scene(traffic), traffic }
  for _ in 0..each(1, 60) { lockage.tick_and_check(frames: frames) }

  // At the full size Bess passes Ada. Otherwise she's the next.
  add_raft(edit lockage.traffic, "Bess", site, not is_upbound)
  add_raft(edit lockage.traffic, "Cora", site, is_upbound, is_behind: true)
  lockage.tick_and_check(frames: frames)
  lockage.traffic.begin_drought()
  while lockage.traffic.standing_gauge(site) == gauge {
    expect lockage.shown().is_as_large_as(Narrows(site, gauge))
    lockage.tick_and_check(frames: frames)
  }

  expect lockage.traffic.ledger.tows.all(tow => tow.site() != site)
  var inside = 0
  for _ in 0..12 * ticks_per_second {
    lockage.tick_and_check(frames: frames)
    if lockage.traffic.ledger.tows.any(tow => tow.site() == site) {
      expect lockage.shown().is_as_large_as(Narrows(site, :medium))
      expect lockage.scene.tugs.count(tug => tug.site == site) == 2
      inside += 1
    }
  }

  expect inside > 0
}

test "when a held place gets its size back, rafts that are in it or about to start keep clear" {
  set_time_limit(480s)
  (site, gauge) = (river.narrows[each(0..7)], each(Gauge.wide, Gauge.full))
  (is_upbound, frames) = each((true, 1), (false, 1), (true, 6), (false, 6))
  var traffic = built_to(gauge, site)
  traffic.begin_drought()
  for _ in 0..2 * ticks_per_second { traffic.tick() }
  add_raft(edit traffic, "Ada", site, is_upbound)
  add_raft(edit traffic, "Bess", site, not is_upbound)
  var lockage = Lockage { site, scene: Scene(traffic), traffic }
  for _ in 0..each(0, 150) { lockage.tick_and_check() }
  lockage.traffic.end_drought()
  while not lockage.has_passed(1) { lockage.tick_and_check(frames: frames) }

  expect lockage.shown().is_as_large_as(Narrows(site, gauge))
  expect lockage.scene.tugs.count(tug => tug.site == site) == (if gauge == :full { 0 } else { 2 })
}

// ## After an Undo

// It's drawn at this size and has its tugs, whenever this tow is in it.
fn Lockage.expect_to_take(edit self, index: Size, gauge: Gauge, frames: Int) {
  while @traffic.ledger.tows[index].site() != @site { @tick_and_check(frames: frames) }

  for _ in 0..7 * ticks_per_second {
    expect @shown().is_as_large_as(Narrows(@site, gauge))
    expect @scene.tugs.count(tug => tug.site == @site) == 2
    @tick_and_check(frames: frames)
  }
}

test "hulls keep clear when work is undone behind a raft, and the next finds the place narrowed" {
  set_time_limit(480s)
  (site, upgrade) = (river.narrows[each(0..7)], Upgrade.all[each(0..5)])
  (is_upbound, frames) = each((true, 1), (false, 3))
  var traffic = before_work(upgrade, site)
  gauge = traffic.works.allowed(site)
  work = do_work(edit traffic, site)
  room = traffic.works.allowed(site)
  add_raft(edit traffic, "Ada", site, is_upbound)
  add_raft(edit traffic, "Bess", site, is_upbound, is_behind: true)
  var lockage = Lockage { site, scene: Scene(traffic), traffic }
  for _ in 0..30 { lockage.tick_and_check(frames: frames) }
  lockage.traffic.undo(site, work)
  while not lockage.has_passed(0) {
    expect lockage.shown().is_as_large_as(Narrows(site, room))
    lockage.tick_and_check(frames: frames)
  }

  lockage.expect_to_take(1, gauge, frames)
}

test "hulls keep clear as an undone place narrows round a raft that started before the work" {
  set_time_limit(480s)
  (site, upgrade) = (site_named(each("High Lock", "Otter Bend")), Upgrade.all[each(0..5)])
  var traffic = before_work(upgrade, site)
  gauge = traffic.works.allowed(site)
  add_raft(edit traffic, "Ada", site, each(true, false))
  traffic.tick()
  work = do_work(edit traffic, site)
  var lockage = Lockage { site, scene: Scene(traffic), traffic }

  // This comes at each stage of the first section's turn.
  for _ in 0..each(0..8) * 17 { lockage.tick_and_check() }
  lockage.traffic.undo(site, work)
  for _ in 0..2 * ticks_per_second { lockage.tick_and_check(frames: 3) }
  expect lockage.shown().is_as_large_as(Narrows(site, gauge))
}

test "a raft that starts as soon as work is undone in a pause finds the place drawn narrow" {
  set_time_limit(480s)
  (site, upgrade) = (river.narrows[each(0..7)], Upgrade.all[each(0..5)])
  (is_upbound, frames) = each((true, 1), (false, 3))
  var traffic = before_work(upgrade, site)
  gauge = traffic.works.allowed(site)
  add_raft(edit traffic, "Ada", site, is_upbound)
  work = do_work(edit traffic, site)
  var lockage = Lockage { site, scene: Scene(traffic), traffic }
  lockage.traffic.undo(site, work, room_before: gauge)
  lockage.expect_to_take(0, gauge, frames)
}

// ## During a pause

// The stage that a crossing of this site is at, and how many ticks it's been at it.
fn stage_at(world: World, site: Site) -> (Stage, Int)? {
  traffic = world.company.traffic
  boat = traffic.boats[try traffic.ledger.tows.find_where(tow => tow.site() == site)]
  if boat.phase is :crossing(crossing) { (crossing.stage, boat.ticks) } else { none }
}

// Whether a section is inside, going by the traffic and not by the scene. It's none for the times
// when one may be just in or just out.
fn has_section_inside(world: World, site: Site) -> Bool? {
  (stage, ticks) = stage_at(world, site) else return false
  match stage {
    :readying => false
    :entering if ticks <= 10 => false
    :lifting => true
    :leaving if ticks <= 10 => true
    else => none
  }
}

fn Narrows.is_as_large_as(self, other: Narrows) -> Bool {
  (@size - other.size).length() < 0.1 and (@spread - other.spread).abs() < 0.1
}

fn expect_pause_to_build(running: World, site: Site, gauge: Gauge) {
  var world = copy running
  while world.company.traffic.ledger.room[site] != gauge { world.company.enlarge(site) }

  // Tugs leave at once where there's no more work for them.
  world.advance(0.0)
  before = copy world
  for _ in 0..8 { world.advance(0.25, rate: 0.0) }

  expect world.company.traffic.ticks == before.company.traffic.ticks
  (hulls, old_hulls) = (hulls_of(world.scene), hulls_of(before.scene))
  expect hulls.size == old_hulls.size
  for index, hull in hulls {
    expect (hull.pose.at - old_hulls[index].pose.at).length() < 0.01
  }

  index = river.narrows.find(site) else panic("it isn't a lock or a bend")
  (shown, was) = (world.scene.narrows[index], before.scene.narrows[index])
  built = Narrows(site, world.company.traffic.standing_gauge(site))
  must_wait = has_section_inside(world, site) else shown.is_as_large_as(was)
  expect shown.is_as_large_as(if must_wait { was } else { built })
  expect shown.upbound == was.upbound and shown.downbound == was.downbound
  expect_clear_of(shown, hulls)
}

// It's paused every ten seconds, five times a second during a crossing, and just as one ends.
test "in a pause, an empty lock or bend grows clear of every hull, and one with a raft stays as it is" {
  set_time_limit(480s)
  gauge = each(Gauge.medium, Gauge.wide, Gauge.full)
  var world = World(), endings = 0
  for tick in 0..80 * ticks_per_second {
    earlier = river.narrows.map(site => stage_at(world, site))
    world.advance(1.0 / F64(ticks_per_second))
    for index, site in river.narrows {
      is_due = if stage_at(world, site) is some((_, ticks)) {
        ticks % 4 == 0
      } else {
        if earlier[index] is not none { endings += 1 }
        earlier[index] is not none or tick % (10 * ticks_per_second) == 0
      }

      if is_due { expect_pause_to_build(world, site, gauge) }
    }
  }

  expect endings > 10
}

// Returns whether it was drawn at its old size.
fn expect_pause_to_undo(running: World, site: Site) -> Bool {
  var world = copy running
  purchase = world.company.undo()

  // Tugs may come back, so these are only the hulls that were there before.
  hulls = hulls_of(world.scene)
  for _ in 0..8 { world.advance(0.25, rate: 0.0) }
  later = hulls_of(world.scene)
  expect hulls.all(hull => later.any(other => (hull.pose.at - other.pose.at).length() < 0.01))

  :enlargement(from) = purchase.work else never
  shown = world.scene.narrows[river.narrows.find(site) else never]
  expect_clear_of(shown, later)
  if world.company.traffic.standing_gauge(site) != from { return false }
  is_narrow = shown.is_as_large_as(Narrows(site, from))
  expect is_narrow or has_section_inside(world, site) != false
  expect not is_narrow or world.scene.tugs.count(tug => tug.site == site) == 2
  is_narrow
}

test "in a pause, an undone place narrows clear of every hull, unless a raft is in it or needs it" {
  set_time_limit(480s)
  (site, from) = (river.narrows[each(0..7)], each(Gauge.small, Gauge.medium, Gauge.wide))
  var world = World(), narrowed = 0
  while world.company.traffic.works.built[site] != from { world.company.enlarge(site) }
  for _ in 0..4 {
    world.company.enlarge(site)
    for _ in 0..14 {
      world.advance(1.0)
      if expect_pause_to_undo(world, site) { narrowed += 1 }
    }

    _ = world.company.undo()
  }

  expect narrowed > 0
}
