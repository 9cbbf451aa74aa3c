// Taking back the latest enlargement or dredging.
part of company

// An enlargement or a dredging can be undone for this long.
const undo_ticks = 15 * ticks_per_second

pub data Purchase { site: Site, work: Work, paid: Int, bought_at: Calendar, room_before: Gauge }

fn Company.purchase(self, site: Site, work: Work, paid: Int) -> Purchase {
  Purchase { site, work, paid, bought_at: @calendar, room_before: @traffic.ledger.room[site] }
}

fn Purchase.has_lapsed_by(self, now: Calendar) -> Bool {
  now.ticks - @bought_at.ticks >= undo_ticks
}

// Whether Undo is freshly offered for this work, and for just the tolls spent since `before`.
spec fn Company.offers_to_undo(self, site: Site, work: Work, before: Company) -> Bool {
  @undoable is some(purchase)
    and purchase.site == site
    and purchase.work == work
    and purchase.paid == before.tolls() - @tolls()
    and purchase.bought_at == @calendar
}

// What a tick does to the offer. It lasts for 15 seconds, or until the season changes.
spec fn Company.offers_undo_while_it_lasts(self, before: Company) -> Bool {
  lasts = before.undoable is some(purchase)
    and @calendar.ticks - purchase.bought_at.ticks < 300
    and @calendar.season() == before.calendar.season()
  @undoable == (if lasts { before.undoable } else { none })
}

// Takes back the latest enlargement or dredging, and returns it.
pub fn Company.undo(edit self) -> Purchase fails Refusal {
  claim never panics except [tally]
  claim @leaves_tows_alone(old self) and @leaves_year_alone(old self) and @crop == old @crop
  claim succeeds == (old @undoable is not none) and @undoable is none
  spec works = old @traffic.works
  claim if succeeds {
    result == old @undoable
      and @tolls() == (old self).tolls() + result.paid
      and differ_only_at(result.site, @traffic.ledger.room, old @traffic.ledger.room)
  } else {
    identical(self, old self)
  }

  claim if succeeds {
    match result.work {
      :enlargement(from) => @traffic.works.built[result.site] == from
        and differ_only_at(result.site, @traffic.works.built, works.built)
        and @traffic.works.dredged == works.dredged
      :dredging => @traffic.works.is_held(result.site)
        and @traffic.works.built == works.built
        and @traffic.works.dredged.size == works.dredged.size - 1
        and every other: Site {
          other == result.site or @traffic.works.dredged.has(other) == works.dredged.has(other)
        }
    }
  }

  purchase = @undoable.take() else fail Refusal.nothing_to_undo
  @spent -= purchase.paid
  room_before = if purchase.bought_at == @calendar { purchase.room_before } else { none }
  @traffic.undo(purchase.site, purchase.work, room_before: room_before)
  purchase
}

// Whatever is bought can be undone, and nobody gains or loses by that.
pub proof fn undo_is_no_bargain(before: Company, site: Site, is_dredging: Bool) {
  claim if after_buying(before, site, is_dredging) is some(bought) {
    after_undoing(bought) is some(after)
      and after.tolls() == before.tolls()
      and after.traffic.works.built == before.traffic.works.built
      and after.traffic.works.dredged == before.traffic.works.dredged
      and after_undoing(after) is none
  }
}

spec fn after_buying(before: Company, site: Site, is_dredging: Bool) -> Company? {
  var company = before
  if is_dredging {
    company.dredge(site) catch Refusal(_) { return none }
  } else {
    company.enlarge(site) catch Refusal(_) { return none }
  }

  company
}

spec fn after_undoing(before: Company) -> Company? {
  var company = before
  _ = company.undo() catch Refusal(_) { return none }
  company
}
