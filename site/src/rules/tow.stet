// A towboat's raft, and its progress along a route.
import ./raft { is_hemmed_in, is_on_edge, max_barges }

// The number of a place on the river.
pub type Site = Size

// `dock` is where the barge is bound.
pub data Barge { id: Int, dock: Site }

// A barge in a raft. It leaves at `route[stop]`, which is its dock or a place to change boats.
pub data Lashed { barge: Barge, stop: Int }

// The tow is at `route[at]`, and `raft[position]` lies in `raft.slot(position)`.
pub type Tow {
  pub readonly route: List<Site>,
  pub readonly at: Int = 0,
  pub readonly raft: List<Lashed> = [],
}
  claim 0 <= @at < @route.size
  claim @raft.size <= max_barges
  // The later a barge comes in the spiral, the sooner it leaves.
  claim every outer in 0..@raft.size {
    every inner in 0..outer { @raft[inner].stop >= @raft[outer].stop }
  }
  // No barge has missed its stop, and none has its dock before its stop.
  claim every lashed in @raft { @at <= lashed.stop < @route.size }
  claim every lashed in @raft {
    every step in @at..lashed.stop { @route[step] != lashed.barge.dock }
  }

pub fn Tow.new(take route: List<Site>) -> Tow {
  require not route.is_empty()
  claim result.route == route and result.at == 0 and result.raft.is_empty()

  Tow { route }
}

pub fn Tow.site(self) -> Site { @route[@at] }

pub fn Tow.next_site(self) -> Site { @route[@at + 1] }

pub fn Tow.is_at_end(self) -> Bool { @at == @route.size - 1 }

pub fn Tow.is_full(self) -> Bool { @raft.size == max_barges }

pub spec fn Tow.copies_of(self, barge: Barge) -> Int {
  @raft.count(lashed => lashed.barge == barge)
}

// How many barges that are bound for `dock` are to leave at `site`.
pub spec fn Tow.brings(self, site: Site, dock: Site) -> Int {
  @raft.count(lashed => lashed.barge.dock == dock and @route[lashed.stop] == site)
}

// Whether a barge that was meant to go to `route[wanted]` is to leave there, or else at its dock.
spec fn Tow.honors(self, lashed: Lashed, wanted: Int) -> Bool {
  lashed.stop == wanted or (lashed.stop < wanted and @route[lashed.stop] == lashed.barge.dock)
}

// Whether this is `before` with one more barge, and with the others' stops as they were.
pub spec fn Tow.has_gained(self, before: Tow, barge: Barge, wanted: Int) -> Bool {
  @route == before.route and @at == before.at and any position, lashed in @raft {
    lashed.barge == barge
      and @honors(lashed, wanted)
      and @raft[..position] + @raft[position + 1..] == before.raft
  }
}

// Takes a barge as far as `route[wanted]`, or to its dock if that comes first.
pub fn Tow.lash(edit self, barge: Barge, wanted: Int) {
  require not @is_full() and @at <= wanted < @route.size
  claim @has_gained(old self, barge, wanted)
  claim every other: Barge {
    @copies_of(other) == (old self).copies_of(other) + (if other == barge { 1 } else { 0 })
  }

  stop = @stop_for(barge, wanted)
  @raft.insert(@position_for(barge, stop), Lashed { barge, stop })
}

fn Tow.stop_for(self, barge: Barge, wanted: Int) -> Int {
  require @at <= wanted < @route.size
  claim @at <= result <= wanted
  claim result == wanted or @route[result] == barge.dock
  claim every step in @at..result { @route[step] != barge.dock }

  for step in @at..wanted {
    if @route[step] == barge.dock { return step }
  }

  wanted
}

// Barges that share a stop are grouped by their docks, which keeps each color together.
fn Tow.position_for(self, barge: Barge, stop: Int) -> Int {
  claim 0 <= result <= @raft.size
  claim every inner in 0..result { @raft[inner].stop >= stop }
  claim every outer in result..@raft.size { @raft[outer].stop <= stop }

  for position, other in @raft {
    if other.stop < stop or (other.stop == stop and other.barge.dock > barge.dock) {
      return position
    }
  }

  @raft.size
}

fn Tow.has_barge_to_drop(self) -> Bool {
  claim result == any lashed in @raft { lashed.stop == @at }

  not @raft.is_empty() and @raft[@raft.size - 1].stop == @at
}

// Lets go of one of the barges that leave here, if there are any.
pub fn Tow.drop(edit self) -> Barge? {
  claim (result is none) == every lashed in old @raft { lashed.stop != @at }
  claim @route == old @route and @at == old @at
  claim if result is none { @raft == old @raft }

  // The barge was on an outside edge, and no other has moved.
  claim if result is some(barge) {
    old @raft == @raft + [Lashed { barge, stop: @at }]
      and is_on_edge(@raft.size, @raft.size + 1)
      and not is_hemmed_in(@raft.size, @raft.size + 1)
  }

  claim every other: Barge {
    @copies_of(other) == (old self).copies_of(other) - (if result == other { 1 } else { 0 })
  }

  if not @has_barge_to_drop() { return none }

  // Only the last barge of the spiral is ever let go, and that one is always outside.
  proof raft.last_is_on_edge(@raft.size - 1)
  @raft.pop()?.barge
}

pub spec fn Tow.may_leave(self) -> Bool {
  @at + 1 < @route.size and every lashed in @raft { lashed.stop > @at }
}

// Moves to the next site, unless the route has ended or a barge has yet to be dropped here.
pub fn Tow.advance(edit self) {
  claim @at == old @at + (if (old self).may_leave() { 1 } else { 0 })
  claim @raft == old @raft and @route == old @route

  // No barge is carried past its dock.
  claim if @at != old @at {
    every lashed in @raft { lashed.barge.dock != (old self).site() }
  }

  if not @is_at_end() and not @has_barge_to_drop() { @at += 1 }
}

pub spec fn Tow.may_turn(self) -> Bool { @at + 1 == @route.size and @raft.is_empty() }

// Faces back the way that it came, if it's at the end of its route and has dropped every barge.
pub fn Tow.turn(edit self) {
  claim @raft == old @raft and @site() == (old self).site()
  claim if (old self).may_turn() {
    @at == 0 and @route == (old @route).reversed()
  } else {
    self == old self
  }

  if @is_at_end() and @raft.is_empty() { self = Tow { route: @route.reversed() } }
}

// No barge that's hemmed in leaves before one that isn't.
pub proof fn soonest_are_outside(tow: Tow, inner: raft.Position, outer: raft.Position) {
  require inner < tow.raft.size and outer < tow.raft.size
  require is_hemmed_in(inner, tow.raft.size) and not is_hemmed_in(outer, tow.raft.size)
  claim tow.raft[outer].stop <= tow.raft[inner].stop

  // The inner barge comes earlier in the spiral, which is sorted by stop.
  raft.inside_comes_first(inner, outer, tow.raft.size)
}
