// Changing a lock's or a bend's size. It widens at once, but narrows only where no raft needs the
// room. works.stet says how a place's sizes differ.
part of traffic

// A place takes this long to narrow, when it's held or its work is undone.
const narrowing_ticks = 40

// `end` is the tick at which the place will have narrowed to `gauge`.
data Narrowing { gauge: Gauge, end: Int }

// ## Orders and seasons

pub fn Traffic.enlarge(edit self, site: Site) {
  require site < places.size

  @works.enlarge(site)
  @ledger.widen(@works.all_allowed())
}

pub fn Traffic.dredge(edit self, site: Site) {
  require @works.is_held(site)

  @works.dredge(site)
  @ledger.widen(@works.all_allowed())
}

// If a raft needs the room that this takes back, the place narrows once it's empty. `room_before`
// is the room that the place had before the work, if no tick has passed since. Then the traffic
// goes on as if the work had never been done.
pub fn Traffic.undo(edit self, site: Site, work: Work, room_before: Gauge? = none) {
  require is_narrows(site)
  require if work is :enlargement(from) { is_smaller(from, @works.built[site]) } else { true }

  @works.undo(site, work)
  gauge = @works.allowed(site)
  if not @has_yet_to_narrow(site) or @needs_more_than(gauge, site) { return }
  if room_before is none {
    @begin_narrowing(site)
  } else if room_before == gauge {
    @ledger.narrow(site, gauge)
  }
}

// Each place that the Drought holds narrows on the first tick that ends with no raft in it.
pub fn Traffic.begin_drought(edit self) { @works.begin_drought() }

pub fn Traffic.end_drought(edit self) {
  @works.end_drought()
  @ledger.widen(@works.all_allowed())
}

// ## Narrowing

// Whether a place still has the room that it had, for the rafts that are in it.
fn Traffic.has_yet_to_narrow(self, site: Site) -> Bool {
  require site < places.size

  @ledger.room[site] != @works.allowed(site)
}

// No raft may start through a place until it has finished narrowing, or been given more room again.
pub fn Traffic.is_closed(self, site: Site) -> Bool {
  require site < places.size

  if @has_yet_to_narrow(site) { return true }
  narrowing = @narrowings.get(site) else return false
  narrowing.gauge == @works.allowed(site) and @ticks < narrowing.end
}

fn Traffic.narrow_if_empty(edit self, site: Site) {
  require site < places.size

  if @has_yet_to_narrow(site) and not @has_raft_in(site) { @begin_narrowing(site) }
}

fn Traffic.begin_narrowing(edit self, site: Site) {
  require site < places.size
  proved require not @needs_more_than(@works.allowed(site), site)

  gauge = @works.allowed(site)
  @ledger.narrow(site, gauge)
  @narrowings[site] = Narrowing { gauge, end: tally(@ticks, narrowing_ticks) }
}

// ## The rafts that are there

pub fn Traffic.has_raft_in(self, site: Site) -> Bool {
  claim result == any index, tow in @ledger.tows {
    tow.site() == site or (@boats[index].phase == :sailing and tow.route[tow.at - 1] == site)
  }

  for index, tow in @ledger.tows {
    if is_in(site, tow, @boats[index].phase) { return true }
  }

  false
}

// Whether a raft that's in a place started through with more room than this.
fn Traffic.needs_more_than(self, gauge: Gauge, site: Site) -> Bool {
  claim result == any index, tow in @ledger.tows {
    is_in(site, tow, @boats[index].phase)
      and is_smaller(gauge, room_started_with(@boats[index].phase))
  }

  for index, tow in @ledger.tows {
    phase = @boats[index].phase
    if is_in(site, tow, phase) and is_smaller(gauge, room_started_with(phase)) { return true }
  }

  false
}

// A raft that's sailing out of a bend isn't wholly through until it reaches the next site.
fn is_in(site: Site, tow: Tow, phase: Phase) -> Bool {
  tow.site() == site or (phase == :sailing and tow.route[tow.at - 1] == site)
}

// How large a lock or a bend stands just now. Its second channel can't be built while a raft
// is going through in midstream.
pub fn Traffic.standing_gauge(self, site: Site) -> Gauge {
  require site < places.size

  if @ledger.room[site] != :full { return @ledger.room[site] }
  for index, tow in @ledger.tows {
    :crossing(crossing) = @boats[index].phase else continue
    if tow.site() == site and crossing.gauge != :full { return :wide }
  }

  :full
}
