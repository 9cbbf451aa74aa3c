// What's proved of every towboat, whatever it's doing. Traffic claims these.
import ../rules/raft { Block, outline }
import ../rules/sections { Gauge, fits, make_up }
import ../rules/tow { Site, Tow }
import ./boat { Boat, Crossing, Phase }
import ./river { is_dock, is_narrows, is_sound, places }
import ./works { Works }

// A tow is on a run, and each of its barges is bound for a dock and is to leave at one.
pub spec fn is_on_course(tow: Tow) -> Bool {
  is_sound(tow.route) and every lashed in tow.raft {
    is_dock(lashed.barge.dock) and is_dock(tow.route[lashed.stop])
  }
}

// Whether a boat may be in this phase, where `gauge` is that of its tow's site. A raft is whole
// only where the river is at its full size, and goes through a lock only by a crossing.
pub spec fn suits(phase: Phase, tow: Tow, gauge: Gauge) -> Bool {
  has_room = gauge == :full and places[tow.site()].kind != :lock
  match phase {
    :turning | :anchored => tow.at == 0 and tow.raft.is_empty()
    :working => is_dock(tow.site())
    :waiting => has_room and tow.may_leave()
    :sailing => has_room and tow.at > 0
    :crossing(crossing) => is_narrows(tow.site())
      and make_up(crossing.sections, tow.raft.size)
      and every section in crossing.sections {
        fits(section, gauge) and fits(section, crossing.gauge)
      }
  }
}

// A boat that's sailing hasn't wholly left the last site, so that's still at its full size too.
pub spec fn has_room_astern(phase: Phase, tow: Tow, room: [Gauge]) -> Bool {
  phase != :sailing or room[tow.route[tow.at - 1]] == :full
}

// A boat keeps its anchorage at a dock until it sets out along its route.
pub spec fn anchorage_of(boat: Boat, tow: Tow) -> (Site, Int)? {
  if tow.at == 0 { (tow.route[0], boat.anchorage) } else { none }
}

// The pieces that a boat has its raft in.
pub spec fn pieces_of(phase: Phase, tow: Tow) -> [Block] {
  if phase is :crossing(crossing) { crossing.sections } else { [outline(tow.raft.size)] }
}

// ## From one tick to the next

// What's true of a tow that has just come to its site. It has the room that's on the sign, so none
// that has been undone.
pub spec fn heeds_works(phase: Phase, tow: Tow, works: Works) -> Bool {
  room = if phase is :crossing(crossing) { crossing.gauge } else { Gauge.full }
  room == works.allowed(tow.site()) and heeds_drought(phase, tow, works)
}

// If the site is held, the raft has been cut for 3×3.
spec fn heeds_drought(phase: Phase, tow: Tow, works: Works) -> Bool {
  if works.is_held(tow.site()) {
    phase is :crossing(crossing)
      and crossing.gauge == :medium
      and every section in crossing.sections {
        section.columns.size() <= 3 and section.rows.size() <= 3
      }
  }
}

// Each section has four stages to go through.
spec fn stages_done(crossing: Crossing) -> Int { crossing.turn * 4 + Int(crossing.stage) }

// Whether a boat in the phase `was`, with the tow `before`, may have come to `now` and `tow`.
pub spec fn may_become(was: Phase, before: Tow, now: Phase, tow: Tow) -> Bool {
  if was is :crossing(crossing) {
    if tow == before {
      goes_on(crossing, now)
    } else {
      is_rebuilt(crossing, before, tow) and is_fresh(now)
    }
  } else {
    tow.at <= before.at + 1 and is_fresh(now)
  }
}

// A crossing begins with the first stage of the first section.
pub spec fn is_fresh(now: Phase) -> Bool {
  if now is :crossing(crossing) { stages_done(crossing) == 0 } else { true }
}

// It keeps its sections, and never skips a stage or goes back to one.
spec fn goes_on(was: Crossing, now: Phase) -> Bool {
  now is :crossing(crossing)
    and crossing.sections == was.sections
    and 0 <= stages_done(crossing) - stages_done(was) <= 1
}

// It ends only when the last section has left, and then the same raft is on the far side. The tow
// may move off from there in the same tick.
spec fn is_rebuilt(was: Crossing, before: Tow, tow: Tow) -> Bool {
  was.turn >= was.sections.size - 1
    and was.stage == :leaving
    and tow.raft == before.raft
    and tow.route == before.route
    and 1 <= tow.at - before.at <= 2
}
