// Playing a company without the page: giving it orders, at random or not, and letting time pass.
import ../company/company { Company, Refusal, boat_names }
import ../traffic/boat { ticks_per_second }
import ../traffic/river { docks, narrows, site_named }

pub type DockNumber = Int where 0 <= it < 9
pub type NarrowsNumber = Int where 0 <= it < 7
pub type BoatNumber = Int where 0 <= it < 14

pub type Order =
  | draw(DockNumber, DockNumber)
  | enlarge(NarrowsNumber)
  | dredge(NarrowsNumber)
  | retire(BoatNumber)
  | buy_crop
  | undo

pub fn obey(edit company: Company, order: Order) {
  match order {
    :draw(from, to) => _ = company.draw_run(docks[from], docks[to]) catch Refusal(_) { return }
    :enlarge(number) => company.enlarge(narrows[number]) catch Refusal(_) { return }
    :dredge(number) => company.dredge(narrows[number]) catch Refusal(_) { return }
    :buy_crop => company.buy_bumper_crop() catch Refusal(_) { return }
    :undo => _ = company.undo() catch Refusal(_) { return }
    :retire(number) => company.retire(boat_names[number])
  }
}

pub fn draw_more_runs(edit company: Company) {
  runs = [
    ("Cornflower", "Port Amber"),
    ("Cornflower", "Mint Creek"),
    ("Rosebank", "Heather Falls"),
    ("Fern Hollow", "Mint Creek"),
    ("Marigold", "Chalk Bluff"),
    ("Rosebank", "Cornflower"),
    ("Port Amber", "Fern Hollow"),
  ]

  for (from, to) in runs { _ = company.draw_run(site_named(from), site_named(to)) }
}

pub fn enlarge_what_it_can(edit company: Company) {
  for site in narrows.sorted_by(site => Int(company.traffic.works.built[site])) {
    company.enlarge(site) catch Refusal(_) { return }
  }
}

pub fn play_for(edit company: Company, seconds: Int) {
  for _ in 0..seconds * ticks_per_second { company.tick() }
}

pub fn play_until(edit company: Company, minutes: Int, ticks: Int = 0) {
  while company.calendar.ticks < minutes * 60 * ticks_per_second + ticks { company.tick() }
}
