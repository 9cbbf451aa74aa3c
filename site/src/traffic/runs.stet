// Putting a towboat on a run, and retiring her.
part of traffic

pub fn Traffic.add_run(edit self, name: Str, from: Site, to: Site) {
  require run_between(from, to) is not none

  anchorage = @free_anchorage(from)
  @ledger.add_tow(run_between(from, to) else never)
  @boats.push(Boat { name, anchorage })
  @reconnect()
}

// The docks at the ends of a boat's run, in the same order whichever way it's going.
pub fn Traffic.ends_of(self, name: Str) -> (Site, Site)? {
  route = @ledger.tows[try @find_boat(name)].route
  (first, last) = (route[0], route[route.size - 1])
  (min(first, last), max(first, last))
}

// The boat takes no more barges, and leaves the river once it has dropped those that it has.
pub fn Traffic.retire(edit self, index: Size) {
  @boats[index].is_retiring = true
  @reconnect()
}

fn Traffic.reconnect(edit self) {
  var routes = List<List<Site>>()
  for index, tow in @ledger.tows {
    if not @boats[index].is_retiring { routes.push(tow.route) }
  }

  @connections = Connections(routes)
}

fn Traffic.dismiss_retired(edit self) {
  claim @ledger.has_same_totals(old @ledger) and identical(@works, old @works)
  claim every index in 0..@boats.size {
    any earlier in 0..old @boats.size { @has_kept(index, old self, earlier) }
  }

  for index in reverse 0..@boats.size { @leave_if_retired(index) }
}

fn Traffic.leave_if_retired(edit self, index: Size) {
  require index < @boats.size

  tow = @ledger.tows[index]
  is_tied_up = @boats[index].phase is :turning | :anchored | :working
  if not (@boats[index].is_retiring and is_tied_up and tow.raft.is_empty()) { return }
  @ledger.remove_tow(index)
  _ = @boats.remove(index)
}
