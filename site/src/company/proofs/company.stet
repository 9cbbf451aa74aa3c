// What the private steps of a tick claim, from which the claims of Company.tick follow. These are
// for the prover, and add no rule to the game.
part of company

spec fn Company.has_only_turned_calendar(self, before: Company) -> Bool {
  @calendar.ticks == before.calendar.ticks + 1
    and @offers_undo_while_it_lasts(before)
    and @markets.count == (if @calendar.season() == :spring { 0 } else { before.markets.count })
    and @markets.prizes == before.markets.prizes
    and @crop == before.crop
    and @traffic.ledger.has_same_totals(before.traffic.ledger)
    and @traffic.boats == before.traffic.boats
    and @traffic.ledger.tows == before.traffic.ledger.tows
}

spec fn Company.has_only_worked_for_market(self, before: Company) -> Bool {
  @calendar == before.calendar
    and @has_kept_market(before)
    and @traffic.has_ticked(before.traffic)
    and @traffic.ledger.launched >= before.traffic.ledger.launched
    and identical(@traffic.works, before.traffic.works)
    and @crop == before.crop
    and @undoable == before.undoable
}
