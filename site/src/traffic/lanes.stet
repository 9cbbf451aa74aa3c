// The rules of the road. Each site has a lane in each direction, and a lane takes one tow.
//
// A tow only waits for lanes that are ahead of it, the river has no loops, and a boat that's
// anchored is in no lane. That's what keeps tows from waiting for each other in a ring.
import ../rules/sections { Gauge }
import ../rules/tow { Site, Tow }
import ./boat { Phase }
import ./river { Place, places }

// The way through a site, from one of its neighbors to another.
pub data Lane { site: Site, from: Int, to: Int, is_sharp: Bool = false }

fn Lane.reversed(self) -> Lane { Lane { ..self, from: @to, to: @from } }

fn lane_at(route: [Site], step: Int) -> Lane {
  site = route[step]
  if places[site].kind == :fork {
    (from, to) = (route[step - 1], route[step + 1])
    return Lane { site, from, to, is_sharp: is_sharp(places[from], places[site], places[to]) }
  }

  // A route may end here, so go by its direction.
  ahead = if river.heads_upstream(route, step) { 1 } else { -1 }
  Lane { site, from: site - ahead, to: site + ahead }
}

// Whether the way through a fork turns by more than about 70 degrees, given that sites are some 120
// apart.
fn is_sharp(from: Place, fork: Place, to: Place) -> Bool {
  (x, y) = (F64(fork.x), F64(fork.y))
  (x - F64(from.x)) * (F64(to.x) - x) + (y - F64(from.y)) * (F64(to.y) - y) < 0.35 * 120 * 120
}

// The lanes that a tow needs before it can move to `route[step]`. It mustn't stop in a fork, a lock
// or a bend, so for one of those it needs the lane beyond as well.
pub fn needed(route: [Site], step: Int) -> List<Lane> {
  if river.is_open_water(route[step]) { return [lane_at(route, step)] }
  [lane_at(route, step), lane_at(route, step + 1)]
}

// The lanes that a tow is in, or has set out for.
pub fn occupied(tow: Tow, phase: Phase) -> List<Lane> {
  match phase {
    :turning => [lane_at(tow.route, 0).reversed()]
    :anchored => []
    :working | :waiting => needed(tow.route, tow.at)
    :crossing(crossing) if crossing.gauge != :full => {
      // It keeps to midstream and takes both lanes, even if a second channel is bought meanwhile.
      under_way(tow) + [lane_at(tow.route, tow.at).reversed()]
    }
    :sailing | :crossing(_) => under_way(tow)
  }
}

fn under_way(tow: Tow) -> List<Lane> {
  needed(tow.route, tow.at) + [lane_at(tow.route, tow.at - 1)]
}

// Two tows can share a site only if it's at its full size, and they're going exactly opposite ways.
// On a sharp turn a raft swings across both lanes.
pub fn clash(one: Lane, other: Lane, room: [Gauge]) -> Bool {
  are_opposite = one.from == other.to and one.to == other.from
  one.site == other.site and not (are_opposite and not one.is_sharp and room[one.site] == :full)
}

pub fn any_clash(these: [Lane], those: [Lane], room: [Gauge]) -> Bool {
  require every lane in these { lane.site < room.size }
  claim never panics

  these.any(one => those.any(other => clash(one, other, room)))
}
