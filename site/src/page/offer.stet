// What a lock's or a bend's sign has for sale.
import ../company/company { Company, price }
import ../rules/sections { next_gauge }
import ../rules/tow { Site }
import ../traffic/works { Work, held_gauge }

pub data Offer { site: Site, work: Work, cost: Int, tip: Text }

// A held place offers dredging, and any other its next size, if it has one.
pub fn offer_at(company: Company, site: Site) -> Offer? {
  works = company.traffic.works
  built = works.built[site]
  if works.is_held(site) {
    cost = company.dredging_price()
    tip = "Dredge it to take {built.label()} barges for the rest of this Drought, for {cost} tolls"
    return Offer { site, work: :dredging, cost, tip }
  }

  cost = try price(built)
  var tip = "Enlarge it to take {next_gauge(built).label()} barges, for {cost} tolls"
  if works.would_hold(site, next_gauge(built)) {
    tip.add(". The Drought will hold it to {held_gauge.label()} unless you dredge it too.")
  }

  Offer { site, work: :enlargement(built), cost, tip }
}

pub fn Offer.verb(self) -> Text {
  if @work == :dredging { "Dredge" } else { "Enlarge" }
}

pub fn Offer.symbol(self) -> Text {
  if @work == :dredging { "Dredge" } else { "▲" }
}
