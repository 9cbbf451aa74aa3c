// The company's towboats: putting one on a run, and retiring her.
part of company

pub const boat_names: List<Text> = [
  "Ada", "Bess", "Cora", "Dot", "Edith", "Flo", "Greta", "Hattie", "Ida", "June", "Kit", "Lottie",
  "Mae", "Nell",
]

spec fn Company.is_spare(self, name: Str) -> Bool {
  every boat in @traffic.boats { boat.name != name }
}

// Puts a spare towboat on a run between two docks, and returns its name.
pub fn Company.draw_run(edit self, from: Site, to: Site) -> Text fails Refusal {
  claim never panics except [tally]
  claim @leaves_tows_alone(old self) and @leaves_year_alone(old self)
  claim @tolls() == (old self).tolls() and @crop == old @crop
  claim identical(@traffic.works, old @traffic.works) and @undoable == old @undoable
  claim succeeds
    == (run_between(from, to) is not none and any name in boat_names { (old self).is_spare(name) })
  claim if succeeds {
    (old self).is_spare(result)
      and @traffic.boats.last()?.name == result
      and @traffic.ledger.tows.last()?.route == run_between(from, to)
  } else {
    identical(self, old self)
  }

  if run_between(from, to) is none { fail Refusal.not_two_docks }
  name = boat_names.first_where(name => @traffic.boats.all(boat => boat.name != name))
    else fail Refusal.no_boat_left
  @traffic.add_run(name, from, to)
  name
}

pub fn Company.retire(edit self, name: Str) {
  claim never panics except [tally]
  claim @leaves_tows_alone(old self) and @leaves_year_alone(old self)
  claim @tolls() == (old self).tolls() and @crop == old @crop
  claim identical(@traffic.works, old @traffic.works) and @undoable == old @undoable

  @traffic.retire(@traffic.find_boat(name) else return)
}
