// What's proved of every towboat, whatever it's doing. Traffic claims these.
import ../rules/raft { Block, outline }
import ../rules/sections { Gauge, fits, make_up }
import ../rules/tow { Tow }
import ./boat { Phase }
import ./river { is_dock, is_narrows, is_sound, places }

// A tow is on a run, and each of its barges is to leave at a dock.
pub spec fn is_on_course(tow: Tow) -> Bool {
  is_sound(tow.route) and every lashed in tow.raft { is_dock(tow.route[lashed.stop]) }
}

// Whether a boat may be in this phase, where `gauge` is that of its tow's site. A raft is whole
// only where the river is at its full size, and goes through a lock only by a crossing.
pub spec fn suits(phase: Phase, tow: Tow, gauge: Gauge) -> Bool {
  has_room = gauge == :full and places[tow.site()].kind != :lock
  match phase {
    :turning | :anchored => tow.at == 0 and tow.raft.is_empty()
    :working => is_dock(tow.site())
    :waiting => has_room and tow.may_leave()
    :sailing => has_room and tow.at > 0
    :crossing(crossing) => is_narrows(tow.site())
      and make_up(crossing.sections, tow.raft.size)
      and every section in crossing.sections { fits(section, gauge) }
  }
}

// The pieces that a boat has its raft in.
pub spec fn pieces_of(phase: Phase, tow: Tow) -> [Block] {
  if phase is :crossing(crossing) { crossing.sections } else { [outline(tow.raft.size)] }
}
