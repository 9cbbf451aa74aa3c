// Everything that's seen to move. It follows the traffic, and has no say in it.
import shading { Vec2 }
import ../traffic/river
import ../traffic/traffic { Traffic }
import ./flotilla { Flotilla }
import ./formation { boat_pose }
import ./glide { Glide }
import ./layout { boat_length, lane_offset }
import ./narrows { Narrows }
import ./tugs { Tug }
import ./wake { Wake }

pub type Scene {
  pub readonly flotilla: Flotilla,
  pub readonly narrows: List<Narrows>,
  pub readonly tugs: List<Tug> = [],
  pub readonly towboats: Map<Text, Glide> = Map(),
  pub readonly wake: Wake = Wake(),
}

pub fn Scene.new(traffic: Traffic) -> Scene {
  var scene = Scene {
    flotilla: Flotilla(traffic),
    narrows: river.narrows.map(site => Narrows(site, traffic.standing_gauge(site))),
  }

  // A second lets the doors open at a lock that a section is already going through.
  scene.follow(traffic, 1)
  scene
}

pub fn Scene.follow(edit self, traffic: Traffic, seconds: F32) {
  @wake.settle(seconds)
  @flotilla.follow(traffic, seconds)
  @follow_towboats(traffic, seconds)
  for edit narrows in @narrows { narrows.follow(traffic, seconds) }
  @post_tugs(traffic)
  for edit tug in @tugs { tug.follow(traffic, edit @wake, seconds) }
}

// Where rafts go through whole, there's no work for tugs. They come back as the place narrows,
// once a lock's walls have drawn back from their posts.
fn Scene.post_tugs(edit self, traffic: Traffic) {
  @tugs.retain(tug => traffic.standing_gauge(tug.site) != :full)
  for narrows in @narrows {
    site = narrows.site
    is_narrow = traffic.standing_gauge(site) != :full and narrows.spread < lane_offset / 2
    if is_narrow and not @tugs.any(tug => tug.site == site) {
      @tugs += [Tug(site, -1), Tug(site, 1)]
    }
  }
}

// This is all that moves while the river is paused. It goes by what's seen, so a lock is empty
// between one section and the next.
pub fn Scene.grow_empty_narrows(edit self, traffic: Traffic, seconds: F32) {
  for edit narrows in @narrows {
    if @towboats.any((_, towboat) => narrows.is_reached_by(towboat.pose.at)) { continue }
    if @flotilla.barges.any((_, barge) => narrows.is_reached_by(barge.glide.pose.at)) { continue }
    narrows.grow(traffic.standing_gauge(narrows.site), seconds)
  }
}

fn Scene.follow_towboats(edit self, traffic: Traffic, seconds: F32) {
  @towboats.retain((name, _) => traffic.find_boat(name) is not none)
  for index, boat in traffic.boats {
    tow = traffic.ledger.tows[index]
    goal = boat_pose(tow, boat)
    edit towboat = @towboats.get_or_insert(boat.name, Glide(goal))
    before = stern(towboat)
    towboat.chase(goal, seconds)
    @wake.stir(before, stern(towboat), 1)
  }
}

fn stern(towboat: Glide) -> Vec2 { towboat.pose.moved(-boat_length / 2, 0).at }
