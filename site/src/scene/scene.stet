// Everything that's seen to move. It follows the traffic, and has no say in it.
import shading { Vec2 }
import ../traffic/river
import ../traffic/traffic { Traffic }
import ./flotilla { Flotilla }
import ./formation { boat_pose }
import ./glide { Glide }
import ./narrows { Narrows }

pub type Scene {
  pub readonly flotilla: Flotilla,
  pub readonly narrows: List<Narrows>,
  pub readonly towboats: Map<Text, Glide> = Map(),
}

pub fn Scene.new(traffic: Traffic) -> Scene {
  narrows = river.narrows.map(site => Narrows(site, traffic.ledger.gauges[site]))
  var scene = Scene { flotilla: Flotilla(traffic), narrows }

  // A second lets the doors open at a lock that a section is already going through.
  scene.follow(traffic, 1)
  scene
}

pub fn Scene.follow(edit self, traffic: Traffic, seconds: F32) {
  @flotilla.follow(traffic, seconds)
  @follow_towboats(traffic, seconds)
  for edit narrows in @narrows { narrows.follow(traffic, seconds) }
}

fn Scene.follow_towboats(edit self, traffic: Traffic, seconds: F32) {
  @towboats.retain((name, _) => traffic.find_boat(name) is not none)
  for index, boat in traffic.boats {
    tow = traffic.ledger.tows[index]
    goal = boat_pose(tow, boat, traffic.ledger.gauges[tow.site()])
    @towboats.get_or_insert(boat.name, Glide(goal)).chase(goal, seconds)
  }
}

// A point in the raft that's ahead of a towboat.
pub fn Scene.tow_center(self, name: Str) -> Vec2? { (try @towboats.get(name)).pose.moved(35, 0).at }

pub fn Scene.towboat_near(self, point: Vec2) -> Text? {
  var nearest: Text? = none, reach: F32 = 60
  for name, _ in @towboats {
    distance = (try @tow_center(name) - point).length()
    if distance < reach { (nearest, reach) = (name, distance) }
  }

  nearest
}
