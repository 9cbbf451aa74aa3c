// Everything that's seen to move. It follows the traffic, and has no say in it.
import ../traffic/traffic { Traffic }
import ./flotilla { Flotilla }
import ./formation { boat_pose }
import ./glide { Glide }

pub type Scene { pub readonly flotilla: Flotilla, pub readonly towboats: Map<Text, Glide> = Map() }

pub fn Scene.new(traffic: Traffic) -> Scene {
  var scene = Scene { flotilla: Flotilla(traffic) }
  scene.follow(traffic, 0)
  scene
}

pub fn Scene.follow(edit self, traffic: Traffic, seconds: F32) {
  @flotilla.follow(traffic, seconds)
  @follow_towboats(traffic, seconds)
}

fn Scene.follow_towboats(edit self, traffic: Traffic, seconds: F32) {
  @towboats.retain((name, _) => traffic.find_boat(name) is not none)
  for index, boat in traffic.boats {
    tow = traffic.ledger.tows[index]
    goal = boat_pose(tow, boat, traffic.ledger.gauges[tow.site()])
    @towboats.get_or_insert(boat.name, Glide(goal)).chase(goal, seconds)
  }
}
