// The run that the watcher is drawing, as the map shows it. press.stet says how it's drawn.
import shading { Vec2 }
import ../draw/marks { loose_marks, run_marks }
import ../draw/shapes { Shape }
import ../rules/tow { Site }
import ../traffic/river

pub var start: Site? = none

// Where the pointer is, and the dock that it's aimed at.
var pointer: Vec2 = Vec2.zero()
pub var target: Site? = none

pub fn start_at(dock: Site) { @start = dock }

pub fn point_at(at: Vec2, dock: Site?) { (@pointer, @target) = (at, dock) }

pub fn cancel() { @start = none }

pub fn shapes(time: F32) -> List<Shape> {
  from = @start else return []
  if @target is some(to) and river.run_between(from, to) is some(route) {
    return run_marks(route, time)
  }

  loose_marks(from, @pointer)
}
