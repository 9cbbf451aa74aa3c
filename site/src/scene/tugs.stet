// A tug lives on each side of a lock or a bend. One pushes a section in, and the other takes it out
// to where the raft is being rebuilt. The last section needs neither, since it has the towboat.
import ../rules/tow { Site }
import ../traffic/river { heads_upstream, places }
import ../traffic/traffic { Traffic }
import ./course { upstream_curve }
import ./formation { pieces }
import ./glide { Glide }
import ./pose { Pose }
import ./wake { Wake }

pub const tug_length: F32 = 10

// `side` is 1 for the tug that's upstream, and -1 for the other. `heading` says in the same way
// which way the latest tow was going.
pub type Tug { pub readonly site: Site, pub readonly glide: Glide, side: F32, heading: F32 = 1 }
  where site < places.size

pub fn Tug.new(site: Site, side: F32) -> Tug {
  require site < places.size

  Tug { site, side, glide: Glide(post(site, side, 1)) }
}

// A tug waits on the tow's left, out of the way of its sections.
fn post(site: Site, side: F32, heading: F32) -> Pose {
  upstream_curve(site).pose(side * 0.42).moved(0, -heading * 32)
}

pub fn Tug.follow(edit self, traffic: Traffic, edit wake: Wake, seconds: F32) {
  var goal = post(@site, @side, @heading)
  for index, tow in traffic.ledger.tows {
    if tow.site() != @site { continue }
    @heading = if heads_upstream(tow.route, tow.at) { 1 } else { -1 }
    goal = @job(traffic, index) else goal
  }

  before = @glide.pose
  @glide.chase_either_way(goal, seconds)
  wake.stir(before.at, @glide.pose.at, 0.6)
}

// Where the tug has to be, if it's pushing one of this tow's sections.
fn Tug.job(self, traffic: Traffic, index: Size) -> Pose? {
  require index < traffic.boats.size

  (tow, boat) = (traffic.ledger.tows[index], traffic.boats[index])
  :crossing(crossing) = boat.phase else return none
  progress = boat.progress(places[@site].kind)

  // A tug glides straight to and from its post, so it mustn't start or finish behind a wall.
  is_needed = match crossing.stage {
    :entering => @side != @heading and 0.25 < progress < 0.92
    :leaving => @side == @heading and 0.35 < progress
    :readying | :lifting => false
  }

  if not is_needed or crossing.is_last_turn() { return none }
  pieces(tow, boat)[crossing.turn].pushing_pose(tow.raft.size, tug_length)
}
