// Loading new barges at the docks. loading.stet says where there's a mooring for one.
part of traffic

// Loads a barge at one dock for another, unless it would have nowhere to moor.
pub fn Traffic.load_barge(edit self, from: Site, to: Site) {
  require is_dock(from) and is_dock(to)

  if from != to and has_mooring(@ledger, from, to) { @ledger.launch(from, to) }
}

pub fn Traffic.load_at_random(edit self) {
  prove every dock in docks { is_dock(dock) }
  pair = @rng.sample(docks, 2)
  @load_barge(pair[0], pair[1])
}

// Unlike `load_at_random`, this picks among the tiers that have room.
pub fn Traffic.top_up(edit self) {
  (from, to) = @rng.choice(open_tiers(@ledger)) else return
  @load_barge(from, to)
}

// Loads a barge for one dock, at any other that has a mooring for it.
pub fn Traffic.load_for(edit self, dock: Site) {
  require is_dock(dock)
  spec before = old @ledger
  claim if any from in docks { from != dock and before.booked(from, dock) < 10 } {
    @ledger.launched == before.launched + 1 and any from in docks {
      @ledger.fleets[from] == before.fleets[from] + [Barge { id: before.launched, dock }]
    }
  } else {
    identical(@ledger, before)
  }

  from = @rng.choice(docks_with_room(@ledger, dock)) else return
  @load_barge(from, dock)
}

pub spec fn Traffic.has_only_loaded(self, before: Traffic) -> Bool {
  @boats == before.boats
    and @ledger.tows == before.ledger.tows
    and @ledger.room == before.ledger.room
    and identical(@works, before.works)
    and @ledger.launched >= before.ledger.launched
    and @ledger.received == before.ledger.received
}
