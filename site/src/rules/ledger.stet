// Where every barge is, and how large each lock and bend is. Other modules can change a Ledger only
// through these methods, so its rules hold whatever the towboats or the watcher decide.
import ./raft { Block, slot }
import ./sections { Gauge, cut, fits, next_gauge }
import ./tow { Barge, Site, Tow }

// `afloat` has the barges that have been launched and not yet delivered. `fleets` and `gauges` have
// an item for each site.
pub type Ledger {
  pub readonly afloat: Set<Barge> = Set(),
  pub readonly fleets: List<List<Barge>>,
  pub readonly gauges: List<Gauge>,
  pub readonly tows: List<Tow> = [],
  pub readonly launched: Int = 0,
  pub readonly delivered: Int = 0,
}
  // Every barge that's afloat is in exactly one place, and no other barge is anywhere.
  claim every barge: Barge {
    times_moored(@fleets, barge) + times_towed(@tows, barge)
      == (if @afloat.has(barge) { 1 } else { 0 })
  }
  // No barge is lost.
  claim @launched == @afloat.size + @delivered
  claim every barge in @afloat { barge.id < @launched }

spec fn times_moored(fleets: [List<Barge>], barge: Barge) -> Int {
  fleets.sum(fleet => fleet.count(other => other == barge))
}

spec fn times_towed(tows: [Tow], barge: Barge) -> Int { tows.sum(tow => tow.copies_of(barge)) }

pub fn Ledger.new(take gauges: List<Gauge>) -> Ledger {
  Ledger { fleets: List.filled(gauges.size, List<Barge>()), gauges }
}

// ## Barges

// Moors a newly loaded barge at `site`, bound for `dock`.
pub fn Ledger.launch(edit self, site: Site, dock: Site) {
  barge = Barge { id: @launched, dock }
  @afloat.add(barge)
  @fleets[site].push(barge)
  @launched += 1
}

// Moves a barge into a tow's raft, from the fleet where the tow is.
pub fn Ledger.pick_up(edit self, tow_index: Size, barge_index: Size, stop: Int) {
  barge = @fleets[@tows[tow_index].site()].remove(barge_index)
  @tows[tow_index].lash(barge, stop)
}

// Takes one barge off a tow, if any leaves here. At its own dock it's delivered, and anywhere else
// it's moored to wait for another boat.
pub fn Ledger.drop_off(edit self, tow_index: Size) -> Barge? {
  spec here = (old @tows)[tow_index].site()
  claim if result is some(barge) { @afloat.has(barge) == (barge.dock != here) }

  site = @tows[tow_index].site()
  barge = try @tows[tow_index].drop()
  if barge.dock == site {
    _ = @afloat.swap_remove(barge)
    @delivered += 1
  } else {
    @fleets[site].push(barge)
  }

  barge
}

// ## Tows

pub fn Ledger.add_tow(edit self, take route: List<Site>) { @tows.push(Tow(route)) }

pub fn Ledger.remove_tow(edit self, tow_index: Size) {
  require tow_index < @tows.size and @tows[tow_index].raft.is_empty()

  _ = @tows.remove(tow_index)
}

pub fn Ledger.advance(edit self, tow_index: Size) { @tows[tow_index].advance() }

pub fn Ledger.turn(edit self, tow_index: Size) { @tows[tow_index].turn() }

// ## Locks and bends

pub fn Ledger.enlarge(edit self, site: Site) {
  // A section that's partway through a lock still fits it afterward.
  claim every other, gauge in old @gauges {
    every section: Block {
      if fits(section, gauge) { fits(section, @gauges[other]) }
    }
  }

  @gauges[site] = next_gauge(@gauges[site])
}

// The sections in which a tow's raft goes through the site where it is.
pub fn Ledger.sections_of(self, tow_index: Size) -> List<Block> {
  require tow_index < @tows.size and @tows[tow_index].site() < @gauges.size
  claim every section in result { fits(section, @gauges[@tows[tow_index].site()]) }
  claim every position in 0..@tows[tow_index].raft.size {
    result.count(section => section.has(slot(position))) == 1
  }

  cut(@tows[tow_index].raft.size, @gauges[@tows[tow_index].site()])
}
