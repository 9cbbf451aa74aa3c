// What a boat does at a dock: dropping barges, picking them up, and turning at the end of her run.
part of traffic

fn Traffic.work(edit self, index: Size) {
  proved require @is_doing(index, :working)
  claim @has_changed_only(index, old self) and @has_carried_on(index, old self)

  if @ledger.drop_off(index) is not none { return }
  if @ledger.tows[index].is_at_end() {
    @turn(index)
  } else if @boats[index].is_retiring or not @pick_up(index) {
    @boats[index].begin(:waiting)
  }
}

// Returns false if there's nothing more to take.
fn Traffic.pick_up(edit self, index: Size) -> Bool {
  proved require @is_doing(index, :working)
  claim result or identical(self, old self)
  claim @has_changed_only(index, old self) and @has_carried_on(index, old self)

  choice = choose_barge(@ledger, @connections, @ledger.tows[index]) else return false
  @ledger.pick_up(index, choice.barge_index, choice.stop)
  true
}

fn Traffic.turn(edit self, index: Size) {
  proved require @is_doing(index, :working) and @ledger.tows[index].may_turn()
  claim @has_changed_only(index, old self) and @has_carried_on(index, old self)

  @boats[index].anchorage = @free_anchorage(@ledger.tows[index].site())
  @ledger.turn(index)
  @boats[index].begin(:turning)
}

fn Traffic.free_anchorage(self, dock: Site) -> Int {
  claim every index in 0..@boats.size {
    anchorage_of(@boats[index], @ledger.tows[index]) != some((dock, result))
  }

  var anchorage = 0
  while @is_taken(dock, anchorage) { anchorage = tally(anchorage, 1) }

  anchorage
}

fn Traffic.is_taken(self, dock: Site, anchorage: Int) -> Bool {
  claim result == any index, tow in @ledger.tows {
    anchorage_of(@boats[index], tow) == some((dock, anchorage))
  }

  for index, tow in @ledger.tows {
    if tow.at == 0 and tow.site() == dock and @boats[index].anchorage == anchorage { return true }
  }

  false
}
