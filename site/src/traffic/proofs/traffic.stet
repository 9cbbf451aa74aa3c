// What the private steps of a tick claim, from which the claims of Traffic.tick follow.
part of traffic

spec fn Traffic.is_doing(self, index: Size, phase: Phase) -> Bool {
  index < @boats.size and @boats[index].phase == phase
}

spec fn Traffic.has_kept(self, index: Int, before: Traffic, earlier: Int) -> Bool {
  @boats[index] == before.boats[earlier] and @ledger.tows[index] == before.ledger.tows[earlier]
}

// No boat has come or gone, no total has fallen, and nothing has been built.
spec fn Traffic.follows(self, before: Traffic) -> Bool {
  @boats.size == before.boats.size
    and @ledger.keeps_totals(before.ledger)
    and identical(@works, before.works)
}

spec fn Traffic.has_changed_only(self, index: Int, before: Traffic) -> Bool {
  @follows(before)
    and every other in 0..@boats.size { other == index or @has_kept(other, before, other) }
}

// A tow gets to the next site only by ending a crossing.
spec fn Traffic.has_carried_on(self, index: Int, before: Traffic) -> Bool {
  steps = @ledger.tows[index].at - before.ledger.tows[index].at
  @has_moved_on(index, before, index)
    and steps <= (if before.boats[index].phase is :crossing(_) { 1 } else { 0 })
}

spec fn Traffic.has_moved_off(self, index: Int, before: Traffic) -> Bool {
  (was, now) = (before.boats[index], @boats[index])
  (from, to) = (before.ledger.tows[index], @ledger.tows[index])
  now.name == was.name
    and was.phase is :anchored | :waiting
    and now.phase is not :anchored | :waiting
    and is_fresh(now.phase)
    and heeds_works(now.phase, to, @works)
    and to.raft == from.raft
    and to.route == from.route
    and 0 <= to.at - from.at <= 1
}
