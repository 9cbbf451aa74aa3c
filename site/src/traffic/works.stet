// How large each lock and bend has been built, and how much of that a Drought lets it use.
//
// A Gauge is a size, and a place has four. They're all the same unless something is changing.
// - `Works.built` is what has been paid for. Only an enlargement or its Undo changes it.
// - `Works.allowed` is what the next raft starts with, and what the sign shows. It's the built
//   size, or 3×3 while the place is *held*, which only a Drought does.
// - `Ledger.room` is what any raft that's there may use. It grows to the allowed size at once, but
//   after a Drought's start or an Undo it may stay larger until the place is empty.
// - `Traffic.standing_gauge` is what's drawn. It's the room, except that a second channel isn't
//   built while a raft is going through in midstream.
//
// Two more are records of the room that a place once had. A raft keeps to `room_started_with` for
// its whole crossing, and an Undo in the same pause as its Purchase goes back to `room_before`.
import ../rules/sections { Gauge, next_gauge }
import ../rules/tow { Site }
import ./river { is_narrows, places }

pub const held_gauge = Gauge.medium

// What can be bought for a lock or a bend.
pub type Work = enlargement(from: Gauge) | dredging

// `built` has an item for each site. `dredged` has the places that have been dredged in this
// drought.
pub type Works {
  pub readonly built: List<Gauge>,
  pub readonly is_drought: Bool = false,
  pub readonly dredged: Set<Site> = Set(),
}
  claim @built.size == places.size
  claim every site, gauge in @built { gauge == :full or is_narrows(site) }
  claim @is_drought or @dredged.size == 0

pub fn Works.new() -> Works { Works { built: river.first_gauges() } }

// Whether a place would be held, were it built to this size.
pub fn Works.would_hold(self, site: Site, gauge: Gauge) -> Bool {
  claim result
    == (is_narrows(site)
      and @is_drought
      and not @dredged.has(site)
      and (gauge.width > 3 or gauge.length > 3))

  is_narrows(site) and @is_drought and not @dredged.has(site) and gauge is :wide | :full
}

pub fn Works.is_held(self, site: Site) -> Bool {
  site < @built.size and @would_hold(site, @built[site])
}

// The most that may start through a site.
pub fn Works.allowed(self, site: Site) -> Gauge {
  require site < places.size
  claim if @is_held(site) {
    result.width == 3 and result.length == 3
  } else {
    result == @built[site]
  }

  if @is_held(site) { held_gauge } else { @built[site] }
}

pub fn Works.all_allowed(self) -> List<Gauge> {
  claim result.size == places.size and every site, gauge in result { gauge == @allowed(site) }

  List.filled_by(places.size, site => @allowed(site))
}

pub fn Works.enlarge(edit self, site: Site) { @built[site] = next_gauge(@built[site]) }

pub fn Works.dredge(edit self, site: Site) {
  require @is_held(site)

  @dredged.add(site)
}

pub fn Works.undo(edit self, site: Site, work: Work) {
  require is_narrows(site)

  match work {
    :enlargement(from) => @built[site] = from
    :dredging => _ = @dredged.swap_remove(site)
  }
}

pub fn Works.begin_drought(edit self) { @is_drought = true }

pub fn Works.end_drought(edit self) { (@is_drought, @dredged) = (false, Set()) }
