// Everything that's seen to move. It follows the traffic, and has no say in it.
import ../traffic/river
import ../traffic/traffic { Traffic }
import ./flotilla { Flotilla }
import ./formation { boat_pose }
import ./glide { Glide }
import ./narrows { Narrows }

pub type Scene {
  pub readonly flotilla: Flotilla,
  pub readonly narrows: List<Narrows>,
  pub readonly towboats: Map<Text, Glide> = Map(),
}

pub fn Scene.new(traffic: Traffic) -> Scene {
  narrows = river.narrows.map(site => Narrows(site, traffic.ledger.gauges[site]))
  var scene = Scene { flotilla: Flotilla(traffic), narrows }

  // A second lets the doors open at a lock that a section is already going through.
  scene.follow(traffic, 1)
  scene
}

pub fn Scene.follow(edit self, traffic: Traffic, seconds: F32) {
  @flotilla.follow(traffic, seconds)
  @follow_towboats(traffic, seconds)
  for edit narrows in @narrows { narrows.follow(traffic, seconds) }
}

fn Scene.follow_towboats(edit self, traffic: Traffic, seconds: F32) {
  @towboats.retain((name, _) => traffic.find_boat(name) is not none)
  for index, boat in traffic.boats {
    tow = traffic.ledger.tows[index]
    goal = boat_pose(tow, boat, traffic.ledger.gauges[tow.site()])
    @towboats.get_or_insert(boat.name, Glide(goal)).chase(goal, seconds)
  }
}
