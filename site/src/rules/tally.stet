// Adds to a total that has no limit of its own, such as the ticks or the barges launched. This
// panics if the total outgrows an Int, which is the one panic that `never panics` claims here
// allow.
pub fn tally(total: Int, more: Int) -> Int { total + more }
