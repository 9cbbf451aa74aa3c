// Which barges a towboat picks up at a dock, and how far it takes them.
import ../rules/ledger { Ledger }
import ../rules/tally { tally }
import ../rules/tow { Site, Tow }
import ./connections { Connections }
import ./river { docks, is_dock, places }

// A dock has this many moorings for the barges bound for each other dock. Since they don't share
// moorings, barges that are going opposite ways can't block each other.
pub const tier_size = 10

pub data Choice { barge_index: Size, stop: Int }

// How many barges for `dock` are moored at `site`, or on their way there.
fn count_booked(ledger: Ledger, site: Site, dock: Site) -> Int {
  require site < ledger.fleets.size
  claim result == ledger.booked(site, dock) and result >= 0

  var booked = ledger.fleets[site].count(barge => barge.dock == dock)
  for tow in ledger.tows {
    coming = tow.raft.count(lashed => lashed.barge.dock == dock and tow.route[lashed.stop] == site)
    booked = tally(booked, coming)
  }

  booked
}

pub fn has_mooring(ledger: Ledger, site: Site, dock: Site) -> Bool {
  require site < ledger.fleets.size
  claim result == (ledger.booked(site, dock) < tier_size)

  count_booked(ledger, site, dock) < tier_size
}

// The moorings of all docks that no barge is at, or on its way to.
pub spec fn moorings_left(ledger: Ledger) -> Int {
  docks.sum(site => docks.sum(dock => if dock == site {
    0
  } else {
    10 - ledger.booked(site, dock)
  }))
}

pub fn free_moorings(ledger: Ledger) -> Int {
  require ledger.fleets.size == places.size
  claim result == moorings_left(ledger)

  var free = 0
  for site in docks {
    for dock in docks {
      if dock != site {
        free = tally(free, tier_size - count_booked(ledger, site, dock))
      }
    }
  }

  free
}

spec fn are_open(ledger: Ledger, tiers: [(Site, Site)]) -> Bool {
  every (site, dock) in tiers {
    is_dock(site) and is_dock(dock) and site != dock and ledger.booked(site, dock) < tier_size
  }
}

// The tiers that have a free mooring, each as the dock where it is and the dock that it's for.
pub fn open_tiers(ledger: Ledger) -> List<(Site, Site)> {
  require ledger.fleets.size == places.size
  claim if result.is_empty() { moorings_left(ledger) <= 0 }
  claim are_open(ledger, result)

  var tiers = List<(Site, Site)>()
  for site in docks {
    invariant are_open(ledger, tiers)

    for dock in docks {
      invariant are_open(ledger, tiers)

      if dock != site and has_mooring(ledger, site, dock) { tiers.push((site, dock)) }
    }
  }

  tiers
}

// The other docks that have a free mooring for a barge that's bound for this one.
pub fn docks_with_room(ledger: Ledger, dock: Site) -> List<Site> {
  require ledger.fleets.size == places.size
  claim result == docks.filter(site => site != dock and ledger.booked(site, dock) < tier_size)

  docks.filter(site => site != dock and has_mooring(ledger, site, dock))
}

spec fn is_good_stop(ledger: Ledger, tow: Tow, dock: Site, stop: Int) -> Bool {
  tow.at < stop < tow.route.size
    and is_dock(tow.route[stop])
    and (tow.route[stop] == dock or ledger.booked(tow.route[stop], dock) < tier_size)
}

// The next barge for a tow to take. It comes from the outer end of the longest tier that can go.
pub fn choose_barge(ledger: Ledger, connections: Connections, tow: Tow) -> Choice? {
  proved require every site in tow.route { site < ledger.fleets.size }
  claim if result is some(choice) {
    not tow.is_full()
      and choice.barge_index < ledger.fleets[tow.site()].size
      and is_good_stop(ledger, tow, ledger.fleets[tow.site()][choice.barge_index].dock, choice.stop)
  }

  if tow.is_full() { return none }
  fleet = ledger.fleets[tow.site()]
  for dock in docks.sorted_by(dock => -fleet.count(barge => barge.dock == dock)) {
    barge_index = fleet.find_last_where(barge => barge.dock == dock) else continue
    stop = choose_stop(ledger, connections, tow, dock) else continue
    return Choice { barge_index, stop }
  }

  none
}

fn choose_stop(ledger: Ledger, connections: Connections, tow: Tow, dock: Site) -> Int? {
  proved require every site in tow.route { site < ledger.fleets.size }
  claim if result is some(stop) { is_good_stop(ledger, tow, dock, stop) }

  for stop in reverse tow.at + 1..tow.route.size {
    if not is_dock(tow.route[stop]) { continue }
    if not connections.is_best_ride(tow.route, tow.at, stop, dock) { continue }
    if tow.route[stop] == dock or has_mooring(ledger, tow.route[stop], dock) { return stop }
  }

  none
}
