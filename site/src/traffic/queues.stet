// The count of waiting tows on a lock's or a bend's sign.
part of traffic

// A shorter wait than this is only a matter of letting another tow by.
const queuing_ticks = 80

// How many tows are held up by a raft that's going through this lock or bend. They may be waiting
// for the raft itself or for another tow in its queue, wherever they're bound.
pub fn Traffic.queue_at(self, site: Site) -> Int {
  var line = List<Size>(), next = 0
  for index, tow in @ledger.tows {
    if tow.site() == site and @boats[index].phase is :crossing(_) { line.push(index) }
  }

  while next < line.size {
    for index, tow in @ledger.tows {
      if @boats[index].phase != :waiting or line.has(index) { continue }
      is_kept_out = tow.next_site() == site and @is_closed(site)
      if is_kept_out or @blocks(line[next], lanes.needed(tow.route, tow.at + 1)) {
        line.push(index)
      }
    }

    next += 1
  }

  line.count(index => @boats[index].phase == :waiting and @boats[index].ticks > queuing_ticks)
}
