// The count of waiting barges over time, for the top bar's graph.
import ../traffic/boat { ticks_per_second }
import ../traffic/traffic { Traffic }

// The waiting barges are counted this often, and this many of the latest counts are kept.
const census_seconds = 10
pub const census_size = 48

pub type Census { pub readonly counts: List<Int> = [] }

pub fn Census.new() -> Census { Census {} }

// Call this after each tick.
pub fn Census.follow(edit self, traffic: Traffic) {
  if traffic.ticks % (census_seconds * ticks_per_second) != 0 { return }
  @counts.push(traffic.moored_count())
  if @counts.size > census_size { _ = @counts.remove(0) }
}
