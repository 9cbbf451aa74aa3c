// The towboats at work. Time passes in whole ticks, and every barge moves through the ledger.
import random
import ../rules/ledger { Ledger }
import ../rules/raft { Block, outline, slot }
import ../rules/sections { Gauge, fits, is_smaller }
import ../rules/tally { tally }
import ../rules/tow { Barge, Site, Tow }
import ./boat {
  Boat, Crossing, Phase, room_started_with, sailing_ticks, stage_ticks, turning_ticks,
  tying_up_ticks,
}
import ./conduct {
  anchorage_of, has_room_astern, heeds_works, is_fresh, is_on_course, may_become, pieces_of, suits,
}
import ./connections { Connections }
import ./lanes { Lane }
import ./loading { choose_barge, docks_with_room, has_mooring, open_tiers, tier_size }
import ./river { docks, is_dock, is_narrows, narrows, places, run_between }
import ./works { Work, Works }

part proofs/traffic

// Once it has tied up, a crew moves one barge every few ticks. It takes a while to cast off.
const ticks_per_barge = 3
const casting_off_ticks = 18

// A shorter wait than this is only a matter of letting another tow by.
const queuing_ticks = 80

// A tow lets others slip ahead of it for this long, which keeps the forks busy.
const patience_ticks = 200

// A place takes this long to narrow, when it's held or its work is undone.
const narrowing_ticks = 40

// `end` is the tick at which the place will have narrowed to `gauge`.
data Narrowing { gauge: Gauge, end: Int }

// Somewhere on the river, a barge is loaded this often.
const loading_ticks = 7

pub type Traffic {
  pub readonly ledger: Ledger,
  pub readonly works: Works,
  // `boats[index]` pushes `ledger.tows[index]`.
  pub readonly boats: List<Boat> = [],
  pub readonly connections: Connections = Connections([]),
  pub readonly ticks: Int = 0,
  // Each place's latest narrowing.
  narrowings: Map<Site, Narrowing> = Map(),
  rng: random.Rng,
}
  claim @boats.size == @ledger.tows.size
  claim @ledger.room.size == places.size
  claim every site, gauge in @ledger.room { gauge == :full or is_narrows(site) }
  // A place has the room that it's allowed, or more if it has yet to narrow.
  claim every site, gauge in @ledger.room { not is_smaller(gauge, @works.allowed(site)) }
  claim every tow in @ledger.tows { is_on_course(tow) }
  claim every index, tow in @ledger.tows {
    suits(@boats[index].phase, tow, @ledger.room[tow.site()])
  }
  claim every index, tow in @ledger.tows { has_room_astern(@boats[index].phase, tow, @ledger.room) }
  // A barge is moored only at a dock, and only while it's bound for another.
  claim every site, fleet in @ledger.fleets {
    every barge in fleet { is_dock(site) and is_dock(barge.dock) and barge.dock != site }
  }
  // There's a mooring for every barge that's moored, or that's on its way to change boats.
  claim every site in 0..places.size {
    every dock: Site { site == dock or @ledger.booked(site, dock) <= tier_size }
  }
  // No two boats have the same anchorage.
  claim every one in 0..@boats.size {
    spot = anchorage_of(@boats[one], @ledger.tows[one])
    spot is none
      or every other in 0..one { anchorage_of(@boats[other], @ledger.tows[other]) != spot }
  }

pub proof fn no_tier_overflows(traffic: Traffic, site: Site, dock: Site) {
  require site < traffic.ledger.fleets.size
  claim traffic.ledger.fleets[site].count(barge => barge.dock == dock) <= 10

  // The moored barges are among those that are booked, and none is moored at its own dock.
  prove site == dock or traffic.ledger.booked(site, dock) <= 10
}

// Each barge of a tow is in exactly one of the pieces that its boat has it in, and each of those
// fits the place where the tow is.
pub proof fn what_enters_fits(traffic: Traffic, index: Size) {
  require index < traffic.boats.size

  spec tow = traffic.ledger.tows[index]
  spec pieces = pieces_of(traffic.boats[index].phase, tow)
  claim every piece in pieces { fits(piece, traffic.ledger.room[tow.route[tow.at]]) }
  claim every position in 0..tow.raft.size { pieces.count(piece => piece.has(slot(position))) == 1 }
}

pub fn Traffic.new(seed: Int) -> Traffic {
  works = Works()
  Traffic { ledger: Ledger(works.built), works, rng: random.new(seed) }
}

pub fn Traffic.moored_count(self) -> Int { @ledger.fleets.sum(fleet => fleet.size) }

pub fn Traffic.towed_count(self) -> Int { @ledger.tows.sum(tow => tow.raft.size) }

pub fn Traffic.find_boat(self, name: Str) -> Int? { @boats.find_where(boat => boat.name == name) }

// How many tows are held up by a raft that's going through this lock or bend. They may be waiting
// for the raft itself or for another tow in its queue, wherever they're bound.
pub fn Traffic.queue_at(self, site: Site) -> Int {
  var line = List<Size>(), next = 0
  for index, tow in @ledger.tows {
    if tow.site() == site and @boats[index].phase is :crossing(_) { line.push(index) }
  }

  while next < line.size {
    for index, tow in @ledger.tows {
      if @boats[index].phase != :waiting or line.has(index) { continue }
      is_kept_out = tow.next_site() == site and @is_closed(site)
      if is_kept_out or @blocks(line[next], lanes.needed(tow.route, tow.at + 1)) {
        line.push(index)
      }
    }

    next += 1
  }

  line.count(index => @boats[index].phase == :waiting and @boats[index].ticks > queuing_ticks)
}

// Whether a place still has the room that it had, for the rafts that are in it.
fn Traffic.has_yet_to_narrow(self, site: Site) -> Bool {
  require site < places.size

  @ledger.room[site] != @works.allowed(site)
}

// No raft may start through a place until it has finished narrowing, or been given more room again.
pub fn Traffic.is_closed(self, site: Site) -> Bool {
  require site < places.size

  if @has_yet_to_narrow(site) { return true }
  narrowing = @narrowings.get(site) else return false
  narrowing.gauge == @works.allowed(site) and @ticks < narrowing.end
}

// How large a lock or a bend stands just now. Its second channel can't be built while a raft
// is going through in midstream.
pub fn Traffic.standing_gauge(self, site: Site) -> Gauge {
  require site < places.size

  if @ledger.room[site] != :full { return @ledger.room[site] }
  for index, tow in @ledger.tows {
    :crossing(crossing) = @boats[index].phase else continue
    if tow.site() == site and crossing.gauge != :full { return :wide }
  }

  :full
}

// The docks at the ends of a boat's run, in the same order whichever way it's going.
pub fn Traffic.ends_of(self, name: Str) -> (Site, Site)? {
  route = @ledger.tows[try @find_boat(name)].route
  (first, last) = (route[0], route[route.size - 1])
  (min(first, last), max(first, last))
}

// ## Orders

pub fn Traffic.add_run(edit self, name: Str, from: Site, to: Site) {
  require run_between(from, to) is not none

  anchorage = @free_anchorage(from)
  @ledger.add_tow(run_between(from, to) else never)
  @boats.push(Boat { name, anchorage })
  @reconnect()
}

// The boat takes no more barges, and leaves the river once it has dropped those that it has.
pub fn Traffic.retire(edit self, index: Size) {
  @boats[index].is_retiring = true
  @reconnect()
}

pub fn Traffic.enlarge(edit self, site: Site) {
  require site < places.size

  @works.enlarge(site)
  @ledger.widen(@works.all_allowed())
}

pub fn Traffic.dredge(edit self, site: Site) {
  require @works.is_held(site)

  @works.dredge(site)
  @ledger.widen(@works.all_allowed())
}

// If a raft needs the room that this takes back, the place narrows once it's empty. `room_before`
// is the room that the place had before the work, if no tick has passed since. Then the traffic
// goes on as if the work had never been done.
pub fn Traffic.undo(edit self, site: Site, work: Work, room_before: Gauge? = none) {
  require is_narrows(site)
  require if work is :enlargement(from) { is_smaller(from, @works.built[site]) } else { true }

  @works.undo(site, work)
  gauge = @works.allowed(site)
  if not @has_yet_to_narrow(site) or @needs_more_than(gauge, site) { return }
  if room_before is none {
    @begin_narrowing(site)
  } else if room_before == gauge {
    @ledger.narrow(site, gauge)
  }
}

// Whether a raft that's in a place started through with more room than this.
fn Traffic.needs_more_than(self, gauge: Gauge, site: Site) -> Bool {
  claim result == any index, tow in @ledger.tows {
    is_in(site, tow, @boats[index].phase)
      and is_smaller(gauge, room_started_with(@boats[index].phase))
  }

  for index, tow in @ledger.tows {
    phase = @boats[index].phase
    if is_in(site, tow, phase) and is_smaller(gauge, room_started_with(phase)) { return true }
  }

  false
}

// Each place that this holds narrows on the first tick that ends with no raft in it.
pub fn Traffic.begin_drought(edit self) { @works.begin_drought() }

pub fn Traffic.end_drought(edit self) {
  @works.end_drought()
  @ledger.widen(@works.all_allowed())
}

// Loads a barge at one dock for another, unless it would have nowhere to moor.
pub fn Traffic.load_barge(edit self, from: Site, to: Site) {
  require is_dock(from) and is_dock(to)

  if from != to and has_mooring(@ledger, from, to) { @ledger.launch(from, to) }
}

pub fn Traffic.load_at_random(edit self) {
  prove every dock in docks { is_dock(dock) }
  pair = @rng.sample(docks, 2)
  @load_barge(pair[0], pair[1])
}

// Unlike `load_at_random`, this picks among the tiers that have room.
pub fn Traffic.top_up(edit self) {
  (from, to) = @rng.choice(open_tiers(@ledger)) else return
  @load_barge(from, to)
}

// Loads a barge for one dock, at any other that has a mooring for it.
pub fn Traffic.load_for(edit self, dock: Site) {
  require is_dock(dock)
  spec before = old @ledger
  claim if any from in docks { from != dock and before.booked(from, dock) < 10 } {
    @ledger.launched == before.launched + 1 and any from in docks {
      @ledger.fleets[from] == before.fleets[from] + [Barge { id: before.launched, dock }]
    }
  } else {
    identical(@ledger, before)
  }

  from = @rng.choice(docks_with_room(@ledger, dock)) else return
  @load_barge(from, dock)
}

fn Traffic.reconnect(edit self) {
  var routes = List<List<Site>>()
  for index, tow in @ledger.tows {
    if not @boats[index].is_retiring { routes.push(tow.route) }
  }

  @connections = Connections(routes)
}

// ## Time

// Whether a boat is the one that was at `earlier` in `before`, and has done only what it may in a
// tick.
pub spec fn Traffic.has_moved_on(self, index: Int, before: Traffic, earlier: Int) -> Bool {
  (was, now) = (before.boats[earlier], @boats[index])
  (from, to) = (before.ledger.tows[earlier], @ledger.tows[index])
  now.name == was.name
    and may_become(was.phase, from, now.phase, to)
    and (to.site() == from.site() or heeds_works(now.phase, to, @works))
}

// What `tick` claims of the boats and the places.
pub spec fn Traffic.has_ticked(self, before: Traffic) -> Bool {
  (every index in 0..@boats.size {
    any earlier in 0..before.boats.size { @has_moved_on(index, before, earlier) }
  }) and every site in narrows { not @has_yet_to_narrow(site) or @has_raft_in(site) }
}

pub spec fn Traffic.has_only_loaded(self, before: Traffic) -> Bool {
  @boats == before.boats
    and @ledger.tows == before.ledger.tows
    and @ledger.room == before.ledger.room
    and identical(@works, before.works)
}

pub fn Traffic.tick(edit self) {
  // A raft's sections go through one at a time, and each goes through once before it's rebuilt.
  // It starts with just the size that the place is allowed, which is 3×3 if that's held.
  claim every index in 0..@boats.size {
    any earlier in 0..old @boats.size { @has_moved_on(index, old self, earlier) }
  }

  claim @ledger.keeps_totals(old @ledger) and identical(@works, old @works)

  // No place keeps more room than it's allowed, once it's empty.
  claim every site in narrows { not @has_yet_to_narrow(site) or @has_raft_in(site) }

  @ticks = tally(@ticks, 1)
  if @ticks % loading_ticks == 0 { @load_at_random() }
  @move_boats()
  @dismiss_retired()
  for site in narrows { @narrow_if_empty(site) }
}

fn Traffic.narrow_if_empty(edit self, site: Site) {
  require site < places.size

  if @has_yet_to_narrow(site) and not @has_raft_in(site) { @begin_narrowing(site) }
}

fn Traffic.begin_narrowing(edit self, site: Site) {
  require site < places.size
  proved require not @needs_more_than(@works.allowed(site), site)

  gauge = @works.allowed(site)
  @ledger.narrow(site, gauge)
  @narrowings[site] = Narrowing { gauge, end: tally(@ticks, narrowing_ticks) }
}

pub fn Traffic.has_raft_in(self, site: Site) -> Bool {
  claim result == any index, tow in @ledger.tows {
    tow.site() == site or (@boats[index].phase == :sailing and tow.route[tow.at - 1] == site)
  }

  for index, tow in @ledger.tows {
    if is_in(site, tow, @boats[index].phase) { return true }
  }

  false
}

// A raft that's sailing out of a bend isn't wholly through until it reaches the next site.
fn is_in(site: Site, tow: Tow, phase: Phase) -> Bool {
  tow.site() == site or (phase == :sailing and tow.route[tow.at - 1] == site)
}

fn Traffic.move_boats(edit self) {
  claim @follows(old self)
  claim every index in 0..@boats.size { @has_moved_on(index, old self, index) }

  for index in 0..@boats.size {
    invariant every done in 0..index { @has_carried_on(done, old self) }
    invariant every other in index..@boats.size { @has_kept(other, old self, other) }

    @carry_on(index)
  }

  spec halfway = self

  // Of the boats that want a lane, the one that has waited longest asks first.
  for index in @boats.sorted_indexes((one, other) => one.ticks > other.ticks) {
    invariant every other in 0..@boats.size {
      @has_kept(other, halfway, other) or @has_moved_off(other, halfway)
    }

    @move_off(index)
  }
}

fn Traffic.dismiss_retired(edit self) {
  claim @ledger.has_same_totals(old @ledger) and identical(@works, old @works)
  claim every index in 0..@boats.size {
    any earlier in 0..old @boats.size { @has_kept(index, old self, earlier) }
  }

  for index in reverse 0..@boats.size { @leave_if_retired(index) }
}

fn Traffic.carry_on(edit self, index: Size) {
  require index < @boats.size
  claim @has_changed_only(index, old self) and @has_carried_on(index, old self)

  ticks = tally(@boats[index].ticks, 1)
  @boats[index].ticks = ticks
  site = @ledger.tows[index].site()
  match @boats[index].phase {
    :turning if ticks >= turning_ticks => @boats[index].phase = :anchored
    :working if ticks >= tying_up_ticks and ticks % ticks_per_barge == 0 => @work(index)
    :sailing if ticks >= sailing_ticks => @boats[index].begin(phase_on_reaching(site))
    :crossing(crossing) if ticks >= stage_ticks(crossing.stage, places[site].kind) => {
      @continue_crossing(index, crossing)
    }
    else => {}
  }
}

fn Traffic.work(edit self, index: Size) {
  proved require @is_doing(index, :working)
  claim @has_changed_only(index, old self) and @has_carried_on(index, old self)

  if @ledger.drop_off(index) is not none { return }
  if @ledger.tows[index].is_at_end() {
    @turn(index)
  } else if @boats[index].is_retiring or not @pick_up(index) {
    @boats[index].begin(:waiting)
  }
}

fn Traffic.turn(edit self, index: Size) {
  proved require @is_doing(index, :working) and @ledger.tows[index].may_turn()
  claim @has_changed_only(index, old self) and @has_carried_on(index, old self)

  @boats[index].anchorage = @free_anchorage(@ledger.tows[index].site())
  @ledger.turn(index)
  @boats[index].begin(:turning)
}

fn Traffic.free_anchorage(self, dock: Site) -> Int {
  claim every index in 0..@boats.size {
    anchorage_of(@boats[index], @ledger.tows[index]) != some((dock, result))
  }

  var anchorage = 0
  while @is_taken(dock, anchorage) { anchorage = tally(anchorage, 1) }

  anchorage
}

fn Traffic.is_taken(self, dock: Site, anchorage: Int) -> Bool {
  claim result == any index, tow in @ledger.tows {
    anchorage_of(@boats[index], tow) == some((dock, anchorage))
  }

  for index, tow in @ledger.tows {
    if tow.at == 0 and tow.site() == dock and @boats[index].anchorage == anchorage { return true }
  }

  false
}

// Returns false if there's nothing more to take.
fn Traffic.pick_up(edit self, index: Size) -> Bool {
  proved require @is_doing(index, :working)
  claim result or identical(self, old self)
  claim @has_changed_only(index, old self) and @has_carried_on(index, old self)

  choice = choose_barge(@ledger, @connections, @ledger.tows[index]) else return false
  @ledger.pick_up(index, choice.barge_index, choice.stop)
  true
}

fn phase_on_reaching(site: Site) -> Phase {
  if is_dock(site) { :working } else { :waiting }
}

fn Traffic.continue_crossing(edit self, index: Size, take crossing: Crossing) {
  proved require @is_doing(index, :crossing(crossing))

  if crossing.next() is some(next) {
    @boats[index].begin(:crossing(next))
  } else {
    // The raft has been rebuilt at the site beyond.
    @ledger.advance(index)
    @boats[index].begin(phase_on_reaching(@ledger.tows[index].site()))
  }
}

fn Traffic.move_off(edit self, index: Size) {
  require index < @boats.size
  claim @has_changed_only(index, old self)
  claim @has_kept(index, old self, index) or @has_moved_off(index, old self)

  is_at_dock = is_dock(@ledger.tows[index].site())
  match @boats[index].phase {
    :waiting if is_at_dock and @boats[index].ticks < casting_off_ticks => {}
    :anchored if @boats[index].ticks >= turning_ticks and @is_clear(index, 0) => {
      @boats[index].begin(:working)
    }
    :waiting if @is_closed(@ledger.tows[index].next_site()) => {}
    :waiting if @is_clear(index, @ledger.tows[index].at + 1) => @enter_next_site(index)
    else => {}
  }
}

// Whether a boat may have the lanes that it needs, to move to a step of its route.
fn Traffic.is_clear(self, index: Size, step: Int) -> Bool {
  needed = lanes.needed(@ledger.tows[index].route, step)
  if @is_in_use(needed, index) { return false }
  for other, boat in @boats {
    has_waited_longer = boat.ticks > @boats[index].ticks
    if has_waited_longer and lanes.any_clash(needed, @kept_for(other), @ledger.room) {
      return false
    }
  }

  true
}

// At a fork a tow needs two lanes, which others could keep taking by turns, so they're kept for one
// that has waited a while. That's only once the last of them is free. It's then waiting just for
// tows that are under way, so those that give way to it can't be what's holding it up.
fn Traffic.kept_for(self, index: Size) -> List<Lane> {
  (boat, tow) = (@boats[index], @ledger.tows[index])
  if boat.phase != :waiting or boat.ticks <= patience_ticks { return [] }
  needed = lanes.needed(tow.route, tow.at + 1)
  if @is_in_use(needed[needed.size - 1..], index) { [] } else { needed }
}

// Whether any other boat occupies a lane that's in the way of those that this one needs.
fn Traffic.is_in_use(self, needed: [Lane], index: Size) -> Bool {
  for other in 0..@boats.size {
    if other != index and @blocks(other, needed) { return true }
  }

  false
}

fn Traffic.blocks(self, index: Size, needed: [Lane]) -> Bool {
  lanes.any_clash(needed, lanes.occupied(@ledger.tows[index], @boats[index].phase), @ledger.room)
}

fn Traffic.enter_next_site(edit self, index: Size) {
  proved require @is_doing(index, :waiting)
    and not @has_yet_to_narrow(@ledger.tows[index].next_site())

  @ledger.advance(index)
  site = @ledger.tows[index].site()
  gauge = @ledger.room[site]
  if places[site].kind == :lock or gauge != :full {
    @boats[index].begin(:crossing(Crossing { sections: @ledger.sections_of(index), gauge }))
  } else {
    @boats[index].begin(:sailing)
  }
}

fn Traffic.leave_if_retired(edit self, index: Size) {
  require index < @boats.size

  tow = @ledger.tows[index]
  is_tied_up = @boats[index].phase is :turning | :anchored | :working
  if not (@boats[index].is_retiring and is_tied_up and tow.raft.is_empty()) { return }
  @ledger.remove_tow(index)
  _ = @boats.remove(index)
}
