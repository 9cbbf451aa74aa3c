// The towboats at work. Time passes in whole ticks, and every barge moves through the ledger.
// This file has the records and the tick, and each of its parts has one kind of work.
import random
import ../rules/ledger { Ledger }
import ../rules/raft { Block, outline, slot }
import ../rules/sections { Gauge, fits, is_smaller }
import ../rules/tally { tally }
import ../rules/tow { Barge, Site, Tow }
import ./boat {
  Boat, Crossing, Phase, room_started_with, sailing_ticks, stage_ticks, turning_ticks,
  tying_up_ticks,
}
import ./conduct {
  anchorage_of, has_room_astern, heeds_works, is_fresh, is_on_course, may_become, pieces_of, suits,
}
import ./connections { Connections }
import ./lanes { Lane }
import ./loading { choose_barge, docks_with_room, has_mooring, open_tiers, tier_size }
import ./river { docks, is_dock, is_narrows, narrows, places, run_between }
import ./works { Work, Works }

part runs, new_barges, dock_work, turns, narrowing, queues, proofs/traffic

// Once it has tied up, a crew moves one barge every few ticks.
const ticks_per_barge = 3

// Somewhere on the river, a barge is loaded this often.
const loading_ticks = 7

pub type Traffic {
  pub readonly ledger: Ledger,
  pub readonly works: Works,
  // `boats[index]` pushes `ledger.tows[index]`.
  pub readonly boats: List<Boat> = [],
  pub readonly connections: Connections = Connections([]),
  pub readonly ticks: Int = 0,
  // Each place's latest narrowing.
  narrowings: Map<Site, Narrowing> = Map(),
  rng: random.Rng,
}
  claim @boats.size == @ledger.tows.size
  claim @ledger.room.size == places.size
  claim every site, gauge in @ledger.room { gauge == :full or is_narrows(site) }
  // A place has the room that it's allowed, or more if it has yet to narrow.
  claim every site, gauge in @ledger.room { not is_smaller(gauge, @works.allowed(site)) }
  claim every tow in @ledger.tows { is_on_course(tow) }
  claim every index, tow in @ledger.tows {
    suits(@boats[index].phase, tow, @ledger.room[tow.site()])
  }
  claim every index, tow in @ledger.tows { has_room_astern(@boats[index].phase, tow, @ledger.room) }
  // A barge is moored only at a dock, and only while it's bound for another.
  claim every site, fleet in @ledger.fleets {
    every barge in fleet { is_dock(site) and is_dock(barge.dock) and barge.dock != site }
  }
  // There's a mooring for every barge that's moored, or that's on its way to change boats.
  claim every site in 0..places.size {
    every dock: Site { site == dock or @ledger.booked(site, dock) <= tier_size }
  }
  // No two boats have the same anchorage.
  claim every one in 0..@boats.size {
    spot = anchorage_of(@boats[one], @ledger.tows[one])
    spot is none
      or every other in 0..one { anchorage_of(@boats[other], @ledger.tows[other]) != spot }
  }

pub proof fn no_tier_overflows(traffic: Traffic, site: Site, dock: Site) {
  require site < traffic.ledger.fleets.size
  claim traffic.ledger.fleets[site].count(barge => barge.dock == dock) <= 10

  // The moored barges are among those that are booked, and none is moored at its own dock.
  prove site == dock or traffic.ledger.booked(site, dock) <= 10
}

// Each barge of a tow is in exactly one of the pieces that its boat has it in, and each of those
// fits the place where the tow is.
pub proof fn what_enters_fits(traffic: Traffic, index: Size) {
  require index < traffic.boats.size

  spec tow = traffic.ledger.tows[index]
  spec pieces = pieces_of(traffic.boats[index].phase, tow)
  claim every piece in pieces { fits(piece, traffic.ledger.room[tow.route[tow.at]]) }
  claim every position in 0..tow.raft.size { pieces.count(piece => piece.has(slot(position))) == 1 }
}

pub fn Traffic.new(seed: Int) -> Traffic {
  works = Works()
  Traffic { ledger: Ledger(works.built), works, rng: random.new(seed) }
}

pub fn Traffic.moored_count(self) -> Int { @ledger.fleets.sum(fleet => fleet.size) }

pub fn Traffic.towed_count(self) -> Int { @ledger.tows.sum(tow => tow.raft.size) }

pub fn Traffic.find_boat(self, name: Str) -> Int? { @boats.find_where(boat => boat.name == name) }

// ## Time

// Whether a boat is the one that was at `earlier` in `before`, and has done only what it may in a
// tick.
spec fn Traffic.has_moved_on(self, index: Int, before: Traffic, earlier: Int) -> Bool {
  (was, now) = (before.boats[earlier], @boats[index])
  (from, to) = (before.ledger.tows[earlier], @ledger.tows[index])
  now.name == was.name
    and may_become(was.phase, from, now.phase, to)
    and (to.site() == from.site() or heeds_works(now.phase, to, @works))
}

pub spec fn Traffic.has_moved_boats_on(self, before: Traffic) -> Bool {
  every index in 0..@boats.size {
    any earlier in 0..before.boats.size { @has_moved_on(index, before, earlier) }
  }
}

// What `tick` claims of the boats and the places.
pub spec fn Traffic.has_ticked(self, before: Traffic) -> Bool {
  @has_moved_boats_on(before)
    and every site in narrows { not @has_yet_to_narrow(site) or @has_raft_in(site) }
}

pub fn Traffic.tick(edit self) {
  // A raft's sections go through one at a time, and each goes through once before it's rebuilt.
  // It starts with just the size that the place is allowed, which is 3×3 if that's held.
  claim @has_moved_boats_on(old self)
  claim @ledger.keeps_totals(old @ledger) and identical(@works, old @works)

  // No place keeps more room than it's allowed, once it's empty.
  claim every site in narrows { not @has_yet_to_narrow(site) or @has_raft_in(site) }

  @ticks = tally(@ticks, 1)
  if @ticks % loading_ticks == 0 { @load_at_random() }
  @move_boats()
  @dismiss_retired()
  for site in narrows { @narrow_if_empty(site) }
}

fn Traffic.move_boats(edit self) {
  claim @follows(old self)
  claim every index in 0..@boats.size { @has_moved_on(index, old self, index) }

  for index in 0..@boats.size {
    invariant every done in 0..index { @has_carried_on(done, old self) }
    invariant every other in index..@boats.size { @has_kept(other, old self, other) }

    @carry_on(index)
  }

  spec halfway = self

  // Of the boats that want a lane, the one that has waited longest asks first.
  for index in @boats.sorted_indexes((one, other) => one.ticks > other.ticks) {
    invariant every other in 0..@boats.size {
      @has_kept(other, halfway, other) or @has_moved_off(other, halfway)
    }

    @move_off(index)
  }
}

fn Traffic.carry_on(edit self, index: Size) {
  require index < @boats.size
  claim @has_changed_only(index, old self) and @has_carried_on(index, old self)

  ticks = tally(@boats[index].ticks, 1)
  @boats[index].ticks = ticks
  site = @ledger.tows[index].site()
  match @boats[index].phase {
    :turning if ticks >= turning_ticks => @boats[index].phase = :anchored
    :working if ticks >= tying_up_ticks and ticks % ticks_per_barge == 0 => @work(index)
    :sailing if ticks >= sailing_ticks => @boats[index].begin(phase_on_reaching(site))
    :crossing(crossing) if ticks >= stage_ticks(crossing.stage, places[site].kind) => {
      @continue_crossing(index, crossing)
    }
    else => {}
  }
}

fn phase_on_reaching(site: Site) -> Phase {
  if is_dock(site) { :working } else { :waiting }
}

fn Traffic.continue_crossing(edit self, index: Size, take crossing: Crossing) {
  proved require @is_doing(index, :crossing(crossing))

  if crossing.next() is some(next) {
    @boats[index].begin(:crossing(next))
  } else {
    // The raft has been rebuilt at the site beyond.
    @ledger.advance(index)
    @boats[index].begin(phase_on_reaching(@ledger.tows[index].site()))
  }
}
