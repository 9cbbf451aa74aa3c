// Taking turns: when a boat that has stopped may move off. lanes.stet has the rules of the road.
part of traffic

// A crew takes this long to cast off from a dock.
const casting_off_ticks = 18

// A tow lets others slip ahead of it for this long, which keeps the forks busy.
const patience_ticks = 200

fn Traffic.move_off(edit self, index: Size) {
  require index < @boats.size
  claim @has_changed_only(index, old self)
  claim @has_kept(index, old self, index) or @has_moved_off(index, old self)

  is_at_dock = is_dock(@ledger.tows[index].site())
  match @boats[index].phase {
    :waiting if is_at_dock and @boats[index].ticks < casting_off_ticks => {}
    :anchored if @boats[index].ticks >= turning_ticks and @is_clear(index, 0) => {
      @boats[index].begin(:working)
    }
    :waiting if @is_closed(@ledger.tows[index].next_site()) => {}
    :waiting if @is_clear(index, @ledger.tows[index].at + 1) => @enter_next_site(index)
    else => {}
  }
}

// Whether a boat may have the lanes that it needs, to move to a step of its route.
fn Traffic.is_clear(self, index: Size, step: Int) -> Bool {
  needed = lanes.needed(@ledger.tows[index].route, step)
  if @is_in_use(needed, index) { return false }
  for other, boat in @boats {
    has_waited_longer = boat.ticks > @boats[index].ticks
    if has_waited_longer and lanes.any_clash(needed, @kept_for(other), @ledger.room) {
      return false
    }
  }

  true
}

// At a fork a tow needs two lanes, which others could keep taking by turns, so they're kept for one
// that has waited a while. That's only once the last of them is free. It's then waiting just for
// tows that are under way, so those that give way to it can't be what's holding it up.
fn Traffic.kept_for(self, index: Size) -> List<Lane> {
  (boat, tow) = (@boats[index], @ledger.tows[index])
  if boat.phase != :waiting or boat.ticks <= patience_ticks { return [] }
  needed = lanes.needed(tow.route, tow.at + 1)
  if @is_in_use(needed[needed.size - 1..], index) { [] } else { needed }
}

// Whether any other boat occupies a lane that's in the way of those that this one needs.
fn Traffic.is_in_use(self, needed: [Lane], index: Size) -> Bool {
  for other in 0..@boats.size {
    if other != index and @blocks(other, needed) { return true }
  }

  false
}

fn Traffic.blocks(self, index: Size, needed: [Lane]) -> Bool {
  lanes.any_clash(needed, lanes.occupied(@ledger.tows[index], @boats[index].phase), @ledger.room)
}

fn Traffic.enter_next_site(edit self, index: Size) {
  proved require @is_doing(index, :waiting)
    and not @has_yet_to_narrow(@ledger.tows[index].next_site())

  @ledger.advance(index)
  site = @ledger.tows[index].site()
  gauge = @ledger.room[site]
  if places[site].kind == :lock or gauge != :full {
    @boats[index].begin(:crossing(Crossing { sections: @ledger.sections_of(index), gauge }))
  } else {
    @boats[index].begin(:sailing)
  }
}
