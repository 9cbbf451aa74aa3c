// The run that the watcher is drawing, either by dragging from one dock to another, or by choosing
// one and then the other.
import shading { Vec2 }
import ../draw/marks { loose_marks, run_marks }
import ../draw/shapes { Shape }
import ../rules/tow { Site }
import ../scene/layout { dock_center }
import ../traffic/river
import ./game

pub var start: Site? = none

// Where the pointer is, and the dock that it's aimed at.
var pointer: Vec2 = Vec2.zero()
var target: Site? = none

// Whether the press that chose `start` is still down.
pub var is_dragging = false

pub fn choose(dock: Site) {
  if @start is some(from) and from != dock {
    game.draw_run(from, dock)
    cancel()
  } else {
    @start = dock
    point_at(dock_center(dock), dock)
  }
}

pub fn press(dock: Site) {
  choose(dock)
  @is_dragging = @start is not none
}

pub fn point_at(at: Vec2, dock: Site?) { (@pointer, @target) = (at, dock) }

// After a tap the dock stays chosen. A drag makes a run only if it ends on another dock.
pub fn release(is_tap: Bool) {
  @is_dragging = false
  if is_tap { return }
  if @target is some(dock) { choose(dock) }
  cancel()
}

pub fn cancel() { (@start, @is_dragging) = (none, false) }

pub fn shapes(time: F32) -> List<Shape> {
  from = @start else return []
  if @target is some(to) and river.run_between(from, to) is some(route) {
    return run_marks(route, time)
  }

  loose_marks(from, @pointer)
}
