// The watcher's orders, for tests that give them at random.
import ../company/company { Company, Refusal, boat_names }
import ../traffic/river { docks, narrows }

pub type DockNumber = Int where 0 <= it < 9
pub type NarrowsNumber = Int where 0 <= it < 7
pub type BoatNumber = Int where 0 <= it < 14

pub type Order =
  | draw(DockNumber, DockNumber)
  | enlarge(NarrowsNumber)
  | dredge(NarrowsNumber)
  | retire(BoatNumber)
  | buy_crop
  | undo

pub fn obey(edit company: Company, order: Order) {
  match order {
    :draw(from, to) => _ = company.draw_run(docks[from], docks[to]) catch Refusal(_) { return }
    :enlarge(number) => company.enlarge(narrows[number]) catch Refusal(_) { return }
    :dredge(number) => company.dredge(narrows[number]) catch Refusal(_) { return }
    :buy_crop => company.buy_bumper_crop() catch Refusal(_) { return }
    :undo => _ = company.undo() catch Refusal(_) { return }
    :retire(number) => company.retire(boat_names[number])
  }
}
