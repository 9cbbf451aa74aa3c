// Where every barge is, and how much room each lock and bend has. Other modules can change a Ledger
// only through these methods, so its rules hold whatever the towboats or the watcher decide.
import ./raft { Block, slot }
import ./sections { Gauge, cut, fits, is_smaller, make_up }
import ./tally { tally }
import ./tow { Barge, Lashed, Site, Tow }

// `afloat` has the barges that have been launched and not yet delivered, and `received` counts
// those delivered at each site. `fleets` and `room` have an item for each site too.
pub type Ledger {
  pub readonly afloat: Set<Barge> = Set(),
  pub readonly fleets: List<List<Barge>>,
  pub readonly room: List<Gauge>,
  pub readonly tows: List<Tow> = [],
  pub readonly launched: Int = 0,
  pub readonly delivered: Int = 0,
  pub readonly received: List<Int>,
}
  // Every barge that's afloat is in exactly one place, and no other barge is anywhere.
  claim every barge: Barge {
    times_moored(@fleets, barge) + times_towed(@tows, barge)
      == (if @afloat.has(barge) { 1 } else { 0 })
  }
  // No barge is lost.
  claim @launched == @afloat.size + @delivered and @delivered >= 0
  claim every barge in @afloat { barge.id < @launched }
  claim @fleets.size == @room.size == @received.size
  claim @received.sum() == @delivered and every count in @received { count >= 0 }
  claim every tow in @tows {
    every site in tow.route { site < @fleets.size }
  }

spec fn times_moored(fleets: [List<Barge>], barge: Barge) -> Int {
  fleets.sum(fleet => fleet.count(other => other == barge))
}

spec fn times_towed(tows: [Tow], barge: Barge) -> Int { tows.sum(tow => tow.copies_of(barge)) }

// How many barges for `dock` are moored at `site`, or on their way to be.
pub spec fn Ledger.booked(self, site: Site, dock: Site) -> Int {
  @fleets[site].count(barge => barge.dock == dock) + @tows.sum(tow => tow.brings(site, dock))
}

// Whether two lists differ in no item but this one.
pub spec fn differ_only_at<T: Equal>(index: Int, after: [T], before: [T]) -> Bool {
  after.size == before.size
    and every other in 0..after.size { other == index or after[other] == before[other] }
}

// Whether all that has changed since `before` is one tow.
pub spec fn Ledger.moved_only(self, tow_index: Int, before: Ledger) -> Bool {
  differ_only_at(tow_index, @tows, before.tows) and @has_same_shore(before)
}

// Whether nothing but tows has changed since `before`.
pub spec fn Ledger.has_same_shore(self, before: Ledger) -> Bool {
  @fleets == before.fleets and @room == before.room and @has_same_totals(before)
}

pub spec fn Ledger.has_same_totals(self, before: Ledger) -> Bool {
  @launched == before.launched and @delivered == before.delivered and @received == before.received
}

// Whether no launch or delivery has been undone since `before`.
pub spec fn Ledger.keeps_totals(self, before: Ledger) -> Bool {
  @launched >= before.launched
    and @delivered >= before.delivered
    and @received.size == before.received.size
    and every site, count in before.received { @received[site] >= count }
}

pub fn Ledger.new(take room: List<Gauge>) -> Ledger {
  Ledger {
    fleets: List.filled(room.size, List<Barge>()),
    received: List.filled(room.size, 0),
    room,
  }
}

// ## Barges

// Moors a newly loaded barge at `site`, bound for `dock`.
pub fn Ledger.launch(edit self, site: Site, dock: Site) {
  require site < @fleets.size
  claim @fleets[site] == (old @fleets)[site] + [Barge { id: old @launched, dock }]
  claim differ_only_at(site, @fleets, old @fleets)
  claim @tows == old @tows and @room == old @room
  claim @delivered == old @delivered and @received == old @received

  barge = Barge { id: @launched, dock }
  @afloat.add(barge)
  @fleets[site].push(barge)
  @launched = tally(@launched, 1)
}

// Moves a barge into a tow's raft, from the fleet where the tow is.
pub fn Ledger.pick_up(edit self, tow_index: Size, barge_index: Size, stop: Int) {
  require tow_index < @tows.size and barge_index < @fleets[@tows[tow_index].site()].size
  require not @tows[tow_index].is_full()
    and @tows[tow_index].at <= stop < @tows[tow_index].route.size
  spec tow = (old @tows)[tow_index]
  spec here = tow.route[tow.at]
  spec fleet = (old @fleets)[here]
  claim @tows[tow_index].has_gained(tow, fleet[barge_index], stop)
  claim @fleets[here] == fleet[..barge_index] + fleet[barge_index + 1..]
  claim differ_only_at(here, @fleets, old @fleets)
  claim differ_only_at(tow_index, @tows, old @tows)
  claim @room == old @room and @has_same_totals(old self)

  barge = @fleets[@tows[tow_index].site()].remove(barge_index)
  @tows[tow_index].lash(barge, stop)
}

// Takes one barge off a tow, if any leaves here. At its own dock it's delivered, and anywhere else
// it's moored to wait for another boat.
pub fn Ledger.drop_off(edit self, tow_index: Size) -> Barge? {
  require tow_index < @tows.size
  spec tow = (old @tows)[tow_index]
  spec here = tow.route[tow.at]
  claim (result is none) == every lashed in tow.raft { lashed.stop != tow.at }
  claim if result is some(barge) { @afloat.has(barge) == (barge.dock != here) }
  claim tow.raft
    == @tows[tow_index].raft
      + (if result is some(barge) { [Lashed { barge, stop: tow.at }] } else { [] })
  claim if result is some(barge) and barge.dock != here {
    @fleets[here] == (old @fleets)[here] + [barge] and differ_only_at(here, @fleets, old @fleets)
  } else {
    @fleets == old @fleets
  }

  claim @delivered == old @delivered + (if result?.dock == here { 1 } else { 0 })
  claim @received[here] - (old @received)[here] == @delivered - old @delivered
  claim differ_only_at(here, @received, old @received)
  claim @tows[tow_index].route == tow.route and @tows[tow_index].at == tow.at
  claim differ_only_at(tow_index, @tows, old @tows) and @room == old @room

  site = @tows[tow_index].site()
  barge = try @tows[tow_index].drop()
  if barge.dock == site {
    _ = @afloat.swap_remove(barge)
    @delivered = tally(@delivered, 1)
    @received[site] = tally(@received[site], 1)
  } else {
    @fleets[site].push(barge)
  }

  barge
}

// ## Tows

pub fn Ledger.add_tow(edit self, take route: List<Site>) {
  require not route.is_empty() and route.all(site => site < @fleets.size)
  claim @tows == old @tows + [Tow(route)] and @has_same_shore(old self)

  @tows.push(Tow(route))
}

pub fn Ledger.remove_tow(edit self, tow_index: Size) {
  require tow_index < @tows.size and @tows[tow_index].raft.is_empty()
  claim @tows == (old @tows)[..tow_index] + (old @tows)[tow_index + 1..]
  claim @has_same_shore(old self)

  _ = @tows.remove(tow_index)
}

pub fn Ledger.advance(edit self, tow_index: Size) {
  require tow_index < @tows.size
  spec tow = (old @tows)[tow_index]
  claim @tows[tow_index].at == tow.at + (if tow.may_leave() { 1 } else { 0 })
  claim @tows[tow_index].raft == tow.raft and @tows[tow_index].route == tow.route
  claim @moved_only(tow_index, old self)

  @tows[tow_index].advance()
}

pub fn Ledger.turn(edit self, tow_index: Size) {
  require tow_index < @tows.size
  spec tow = (old @tows)[tow_index]
  claim @tows[tow_index] == (if tow.may_turn() { Tow(tow.route.reversed()) } else { tow })
  claim @moved_only(tow_index, old self)

  @tows[tow_index].turn()
}

// ## Locks and bends

// Gives each site at least this much room.
pub fn Ledger.widen(edit self, least: [Gauge]) {
  require least.size == @room.size
  claim every site, gauge in old @room {
    @room[site] == (if is_smaller(gauge, least[site]) { least[site] } else { gauge })
  }

  claim identical(self, Ledger { ..old self, room: @room })

  // A section that's partway through a lock still fits it afterward.
  claim every other, gauge in old @room {
    every section: Block {
      if fits(section, gauge) { fits(section, @room[other]) }
    }
  }

  @room = List.filled_by(least.size, site => if is_smaller(@room[site], least[site]) {
    least[site]
  } else {
    @room[site]
  })
}

// Traffic claims that any raft that's there still fits.
pub fn Ledger.narrow(edit self, site: Site, gauge: Gauge) {
  require site < @room.size
  claim @room[site] == gauge and differ_only_at(site, @room, old @room)
  claim identical(self, Ledger { ..old self, room: @room })

  @room[site] = gauge
}

// The sections in which a tow's raft goes through the site where it is.
pub fn Ledger.sections_of(self, tow_index: Size) -> List<Block> {
  require tow_index < @tows.size
  claim every section in result { fits(section, @room[@tows[tow_index].site()]) }
  claim make_up(result, @tows[tow_index].raft.size)

  cut(@tows[tow_index].raft.size, @room[@tows[tow_index].site()])
}
