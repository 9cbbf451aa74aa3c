// The company and the scene that shows it, kept in step as time passes.
import shading { Vec2 }
import ./company/company { Company }
import ./rules/tally { tally }
import ./scene/berths { raft_berths }
import ./scene/course { site_pose }
import ./scene/scene { Scene }
import ./traffic/boat { ticks_per_second }

// `unspent` is the part of a tick that has passed since the last whole one.
pub type World {
  pub company: Company,
  pub readonly scene: Scene,
  pub readonly seconds: F64 = 0.0,
  unspent: F64 = 0.5,
}

pub fn World.new() -> World {
  company = Company(1)
  World { scene: Scene(company.traffic), company }
}

// The river runs `rate` times as fast as the watcher's clock. A panic here would stop it.
pub fn World.advance(edit self, watched_seconds: F64, rate: F64 = 1.0) {
  claim never panics except [tally]

  seconds = watched_seconds * rate
  @seconds += seconds
  @unspent += seconds * F64(ticks_per_second)
  while @unspent >= 1.0 {
    @company.tick()
    @unspent -= 1.0
  }

  @scene.follow(@company.traffic, F32(seconds))
  if rate == 0.0 {
    @scene.grow_empty_narrows(@company.traffic, F32(watched_seconds))
  }
}

// The best point from which to watch a tow. If it's in sections, that's the narrows between them.
pub fn World.tow_center(self, name: Str) -> Vec2? {
  claim never panics

  traffic = @company.traffic
  index = try traffic.find_boat(name)
  if traffic.boats[index].phase is :crossing(_) {
    return site_pose(traffic.ledger.tows[index].site()).at
  }

  (try @scene.towboats.get(name)).pose.moved(35, 0).at
}

// The towboat that's close to a point, or that has a barge close to it.
pub fn World.towboat_near(self, point: Vec2) -> Text? {
  claim never panics

  var nearest: Text? = none, reach: F32 = 30
  for index, boat in @company.traffic.boats {
    towboat = @scene.towboats.get(boat.name) else continue
    for pose in raft_berths(@company.traffic, index).map(berth => berth.pose) + [towboat.pose] {
      distance = (pose.at - point).length()
      if distance < reach { (nearest, reach) = (boat.name, distance) }
    }
  }

  nearest
}
