// What a towboat is doing, and how long each thing takes.
import ../rules/raft { Block }
import ../rules/sections { Gauge }
import ./river { Kind }

pub const ticks_per_second = 20
pub const turning_ticks = 30
pub const tying_up_ticks = 12
pub const sailing_ticks = 40

// A boat that's turning has no barges, and is leaving the lane that it came by. It then lies
// anchored, as a new boat does, until the other lane is clear. One that's working is dropping and
// picking up barges at a dock. One that's sailing or crossing has left the last site, and its Tow
// is already at the next.
pub type Phase = turning | anchored | working | waiting | sailing | crossing(Crossing)

// The room that a raft started with, at the site where it is.
pub fn room_started_with(phase: Phase) -> Gauge {
  if phase is :crossing(crossing) { crossing.gauge } else { :full }
}

// `ticks` counts from the start of the phase, or of a crossing's stage, and for an anchored boat it
// includes the turn. `anchorage` is the boat's own place to wait, at the dock where its route
// starts.
pub data Boat {
  name: Text,
  anchorage: Int,
  phase: Phase = :anchored,
  ticks: Int = 0,
  is_retiring: Bool = false,
}

pub fn Boat.begin(edit self, take phase: Phase) { (@phase, @ticks) = (phase, 0) }

// How far the boat is through a move, from 0 to 1, at a site of this kind.
pub fn Boat.progress(self, kind: Kind) -> F64 {
  length = match @phase {
    :turning => turning_ticks
    :sailing => sailing_ticks
    :crossing(crossing) => stage_ticks(crossing.stage, kind)
    :anchored | :working | :waiting => return 1.0
  }

  min(F64(@ticks) / F64(length), 1.0)
}

// The passage of a raft through a lock or a bend. The sections before `turn` are through, and those
// after it have yet to start. `gauge` is what the raft was cut to fit.
pub data Crossing { sections: List<Block>, gauge: Gauge, turn: Int = 0, stage: Stage = :readying }
  where 0 <= turn < max(sections.size, 1)

// While a lock is readying or lifting, its doors are shut and its water is rising or falling.
pub type Stage = readying | entering | lifting | leaving

pub table stage_ticks(stage: Stage, kind: Kind) -> Int {
  :entering or :leaving | _     => 42
  :readying             | :lock => 20
  :lifting              | :lock => 30
  _                     | _     => 1
}

// A boat with no barges still takes a turn, to get through itself.
pub fn Crossing.turn_count(self) -> Int { max(@sections.size, 1) }

pub fn Crossing.is_cut(self) -> Bool { @sections.size > 1 }

// The towboat goes through with the last section.
pub fn Crossing.is_last_turn(self) -> Bool { @turn == @turn_count() - 1 }

// The crossing at its next stage, or none once the raft is whole again.
pub fn Crossing.next(self) -> Crossing? {
  match @stage {
    :readying => Crossing { ..self, stage: :entering }
    :entering => Crossing { ..self, stage: :lifting }
    :lifting => Crossing { ..self, stage: :leaving }
    :leaving if @is_last_turn() => none
    :leaving => Crossing { ..self, turn: @turn + 1, stage: :readying }
  }
}
