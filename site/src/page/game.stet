// The world that the page shows, and how fast it runs.
import ../world { World }

pub table Pace | label: Str | rate: F64 {
  paused       | "Pause"    | 0.0
  normal       | "1×"       | 1.0
  fast         | "3×"       | 3.0
}

pub var world = World()
pub var pace = Pace.normal

pub fn advance(seconds: F64) { @world.advance(seconds * @pace.rate) }

pub fn set_pace(chosen: Pace) { @pace = chosen }
