// Enlarging and dredging a lock or a bend.
part of company

// What it costs to enlarge a lock or a bend that has this gauge.
pub table price(gauge: Gauge) -> Int? {
  :small  => 20
  :medium => 30
  :wide   => 50
  :full   => none
}

pub fn Company.enlarge(edit self, site: Site) fails Refusal {
  claim never panics except [tally]
  claim @leaves_tows_alone(old self) and @leaves_year_alone(old self)
  claim @crop == old @crop and @traffic.works.dredged == old @traffic.works.dredged
  spec gauge = (old @traffic.works.built).get(site) else Gauge.full
  claim succeeds == (price(gauge) is some(due) and due <= (old self).tolls())
  claim if succeeds {
    price(gauge) == (old self).tolls() - @tolls()
      and @traffic.works.built[site] == next_gauge(gauge)
      and differ_only_at(site, @traffic.works.built, old @traffic.works.built)
      and @offers_to_undo(site, :enlargement(gauge), old self)
  } else {
    identical(self, old self)
  }

  if not is_narrows(site) { fail Refusal.full_size }
  from = @traffic.works.built[site]
  cost = price(from) else fail Refusal.full_size
  @pay(cost)
  @undoable = @purchase(site, :enlargement(from), cost)
  @traffic.enlarge(site)
}

const first_dredging_price = 100

// The price doubles with each dredging in this Drought.
pub fn Company.dredging_price(self) -> Int {
  claim result == 100 * 2.pow(@traffic.works.dredged.size)

  var cost = first_dredging_price
  for _ in 0..@traffic.works.dredged.size { cost = tally(cost, cost) }

  cost
}

pub fn Company.dredge(edit self, site: Site) fails Refusal {
  claim never panics except [tally]
  claim @leaves_tows_alone(old self) and @leaves_year_alone(old self)
  claim @crop == old @crop and @traffic.works.built == old @traffic.works.built
  spec works = old @traffic.works
  spec due = 100 * 2.pow(works.dredged.size)
  claim succeeds == (works.is_held(site) and due <= (old self).tolls())
  claim if succeeds {
    @tolls() == (old self).tolls() - due
      and @offers_to_undo(site, :dredging, old self)
      and @traffic.works.allowed(site) == works.built[site]
      // It has more only if it was keeping that for a raft that started before an Undo.
      and (@traffic.ledger.room[site] == works.built[site]
        or (@traffic.ledger.room[site] == (old @traffic.ledger.room)[site]
          and is_smaller(works.built[site], @traffic.ledger.room[site])))
      and @traffic.works.dredged.size == works.dredged.size + 1
      and every other: Site {
        @traffic.works.dredged.has(other) == (other == site or works.dredged.has(other))
      }
  } else {
    identical(self, old self)
  }

  if not @traffic.works.is_held(site) { fail Refusal.not_held }
  cost = @dredging_price()
  @pay(cost)
  @undoable = @purchase(site, :dredging, cost)
  @traffic.dredge(site)
}
