// How the towboat runs connect the docks, so that a barge can find its way by changing boats.
import ../rules/tally { tally }
import ../rules/tow { Site }
import ./river { docks, is_dock }

// A change of boats is reckoned to take as long as sailing past this many sites.
const change_cost = 4

// The cost of the best journey between each pair of docks that has one.
pub type Connections { costs: Map<(Site, Site), Int> = Map() }

pub fn Connections.new(routes: [List<Site>]) -> Connections {
  var connections = Connections {}
  for dock in docks { connections.offer(dock, dock, 0) }
  for route in routes { connections.add_rides(route) }

  // This is Floyd and Warshall's algorithm.
  for via in docks {
    for from in docks {
      for to in docks {
        first = connections.cost(from, via) else continue
        second = connections.cost(via, to) else continue
        connections.offer(from, to, tally(first, second))
      }
    }
  }

  connections
}

fn Connections.add_rides(edit self, route: [Site]) {
  for start, from in route {
    for end, to in route {
      if is_dock(from) and is_dock(to) { @offer(from, to, ride_cost(start, end)) }
    }
  }
}

fn ride_cost(start: Size, end: Size) -> Int { (end - start).abs() + change_cost }

fn Connections.offer(edit self, from: Site, to: Site, cost: Int) {
  @costs[(from, to)] = min(@cost(from, to) else cost, cost)
}

fn Connections.cost(self, from: Site, to: Site) -> Int? { @costs.get((from, to)) }

// Whether any run calls at a dock.
pub fn Connections.serves(self, dock: Site) -> Bool {
  docks.any(other => other != dock and @costs.has((dock, other)))
}

// Whether a ride from `route[start]` to `route[end]` begins one of the best journeys to `dock`.
pub fn Connections.is_best_ride(self, route: [Site], start: Int, end: Int, dock: Site) -> Bool {
  rest = @cost(route[end], dock) else return false
  @cost(route[start], dock) == tally(rest, ride_cost(start, end))
}
