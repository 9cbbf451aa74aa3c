// A company that's set up by hand, for any module's tests. Only Company's own files can do this.

// The opening river with every lock and bend built to this size, some seconds before the second
// Drought, or after it has begun if that's negative.
pub fn before_drought(seconds: Int, gauge: Gauge, tolls: Int) -> Company {
  var company = Company(1)
  for site in narrows {
    while company.traffic.works.built[site] != gauge { company.traffic.enlarge(site) }
  }

  company.calendar = Calendar { ticks: (20 * 60 - seconds) * ticks_per_second - 1 }
  company.tick()

  // Both markets have been filled, and the tolls that aren't wanted have been spent.
  for _ in 0..2 {
    company.markets.begin_year()
    company.markets.receive(240)
  }

  company.spent = company.tolls() - tolls
  company
}

// This is what a press on a sign buys.
pub fn buy_at(edit company: Company, site: Site) fails Refusal {
  if company.traffic.works.is_held(site) { company.dredge(site) } else { company.enlarge(site) }
}

// It keeps the offer that it had, so that it can go on obeying the same orders.
pub fn buy_and_undo(edit company: Company, site: Site) {
  offer = copy company.undoable
  buy_at(edit company, site) catch Refusal(_) { return }
  _ = company.undo() catch Refusal(_) { panic("it has just been bought") }
  company.undoable = offer
}
