// The river: a tree of sites that's rooted at the sea. Each site is about as long as a full tow.
import ../rules/sections { Gauge }
import ../rules/tow { Site }

pub const map_width = 2200
pub const map_height = 1150

pub type Kind = water | fork | dock | lock | bend

// A bank of the river, as seen by someone who faces upstream.
pub type Bank = left | right

// A dock, and any place's sign, stands on `bank`. A dock's `color` marks the barges bound for it.
pub data Place {
  kind: Kind,
  x: Int,
  y: Int,
  name: Text = "",
  color: u32 = 0,
  bank: Bank = :left,
  downstream: Site? = none,
}

// Each stream is listed from its mouth upward, so of two neighbors, the later is upstream.
pub const places: List<Place> = join([
  [
    dock(2010, 800, "Port Amber", 0xffcf33, :right),
    water(1905, 765),
    fork(1802, 743),
    water(1682, 752),
    lock(1550, 780, "Tide Lock", :left),
    water(1418, 808),
    fork(1305, 800),
    water(1210, 742),
    dock(1115, 685, "Poppy Landing", 0xf0453a, :left),
    fork(1005, 630),
    water(885, 600),
    bend(765, 505, "Devil's Elbow", :left),
    water(640, 595),
    dock(528, 625, "Chalk Bluff", 0xf6f1e4, :right),
    fork(385, 628),
    water(325, 528),
    lock(270, 405, "High Lock", :left),
    water(215, 283),
    dock(190, 172, "Heather Falls", 0xa875f5, :right),
  ],
  [
    water(1775, 632),
    bend(1680, 515, "Heron Bend", :left),
    water(1790, 408),
    water(1860, 322),
    dock(1905, 220, "Rosebank", 0xff8fc4, :left),
  ],
  [
    water(1250, 900),
    water(1153, 957),
    lock(1023, 993, "Mill Lock", :left),
    water(893, 1029),
    dock(785, 1020, "Fern Hollow", 0x9bdb3c, :right),
  ],
  [
    water(1055, 525),
    lock(1112, 403, "Quarry Lock", :right),
    water(1169, 281),
    fork(1195, 168),
    water(1090, 120),
    dock(978, 112, "Marigold", 0xff8c2b, :left),
  ],
  [water(1305, 135), dock(1417, 140, "Cornflower", 0x5ba3ff, :right)],
  [
    water(330, 720),
    bend(220, 812, "Otter Bend", :right),
    water(262, 950),
    dock(350, 1020, "Mint Creek", 0x4fe8c0, :left),
  ],
])

pub const docks: List<Site> = sites_of([:dock])

// Locks and bends are the narrows, at which a raft may have to be cut up.
pub const narrows: List<Site> = sites_of([:lock, :bend])

fn water(x: Int, y: Int) -> Place { Place { kind: :water, x, y } }

fn fork(x: Int, y: Int) -> Place { Place { kind: :fork, x, y } }

fn lock(x: Int, y: Int, name: Str, bank: Bank) -> Place { Place { kind: :lock, x, y, name, bank } }

fn bend(x: Int, y: Int, name: Str, bank: Bank) -> Place { Place { kind: :bend, x, y, name, bank } }

fn dock(x: Int, y: Int, name: Str, color: u32, bank: Bank) -> Place {
  Place { kind: :dock, x, y, name, color, bank }
}

// Each tributary flows into the fork that's nearest to its mouth.
fn join(streams: [List<Place>]) -> List<Place> {
  var all = List<Place>()
  for stream in streams {
    var downstream = nearest_fork(all, stream[0])
    for place in stream {
      all.push(Place { ..place, downstream })
      downstream = all.size - 1
    }
  }

  all
}

fn nearest_fork(all: [Place], to: Place) -> Site? {
  try all.find_min_by(
    place => (place.kind != :fork, (place.x - to.x).abs() + (place.y - to.y).abs())
  )
}

pub fn sites_of(kinds: [Kind]) -> List<Site> {
  var found = List<Site>()
  for site, place in places {
    if kinds.has(place.kind) { found.push(site) }
  }

  found
}

pub fn site_named(name: Str) -> Site {
  places.find_where(place => place.name == name) else panic("no place is called {name}")
}

pub fn is_dock(site: Site) -> Bool { site < places.size and places[site].kind == :dock }

pub fn is_narrows(site: Site) -> Bool { site < places.size and places[site].kind is :lock | :bend }

// A tow mustn't stop in a fork, a lock or a bend.
pub fn is_open_water(site: Site) -> Bool {
  site < places.size and places[site].kind is :water | :dock
}

pub fn first_gauges() -> List<Gauge> {
  claim result.size == places.size
  claim every site, gauge in result { gauge == :full or is_narrows(site) }

  places.map(place => if place.kind is :lock | :bend { Gauge.small } else { Gauge.full })
}

// The sites on the only way from one to another, including both.
pub fn route(from: Site, to: Site) -> List<Site> {
  if from == to { return [from] }
  if from > to { [from] + route(below(from), to) } else { route(from, below(to)) + [to] }
}

// What the boats rely on. A run goes from dock to dock, and has open water on each side of any
// other site.
pub fn is_run(sites: [Site]) -> Bool {
  claim result == is_sound(sites)

  if sites.size < 2 or not is_dock(sites[0]) or not is_dock(sites[sites.size - 1]) { return false }
  for step in 1..sites.size {
    if not (is_open_water(sites[step - 1]) or is_open_water(sites[step])) { return false }
  }

  sites.all(site => site < places.size)
}

pub spec fn is_sound(sites: [Site]) -> Bool {
  sites.size >= 2
    and is_dock(sites[0])
    and is_dock(sites[sites.size - 1])
    and (every site in sites { site < places.size })
    and every step in 1..sites.size { is_open_water(sites[step - 1]) or is_open_water(sites[step]) }
}

type Run = List<Site> where is_run(it)

// These are worked out and checked as the program is built.
const runs: List<Run> =
  docks.flat_map(from => docks.filter(to => to != from).map(to => Run(route(from, to))))

// This is none unless the sites are two docks.
pub fn run_between(from: Site, to: Site) -> List<Site>? {
  claim if result is some(run) { is_sound(run) and run.first() == from and run.last() == to }

  try runs.first_where(run => run.first() == from and run.last() == to)
}

// Whether a route reaches this step going upstream, or for its first step, leaves that way.
pub fn heads_upstream(sites: [Site], step: Int) -> Bool {
  if step == 0 { sites[1] > sites[0] } else { sites[step] > sites[step - 1] }
}

fn below(site: Site) -> Site {
  places[site].downstream else panic("only the sea is below the port")
}

pub fn above(site: Site) -> List<Site> {
  sites_of(Kind.all).filter(other => places[other].downstream == site)
}
