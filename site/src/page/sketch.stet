// The run that the watcher is drawing, either by dragging from one dock to another, or by choosing
// one and then the other.
import shading { Vec2 }
import ../draw/marks { loose_marks, run_marks }
import ../draw/shapes { Shape }
import ../rules/tow { Site }
import ../scene/layout { dock_center }
import ../traffic/river
import ./game

pub var start: Site? = none

// Where the pointer is, and the dock that it's aimed at.
var pointer: Vec2 = Vec2.zero()
var target: Site? = none

// The dock on which a press is still down. It isn't yet known whether that's a tap or a drag.
var pressed: Site? = none
pub live is_pressing = @pressed is not none

pub fn choose(dock: Site) {
  @pressed = none
  if @start is some(from) and from != dock {
    game.draw_run(from, dock)
    cancel()
  } else {
    @start = dock
    point_at(dock_center(dock), dock)
  }
}

pub fn press(dock: Site) {
  (@start, @pressed) = (@start else dock, dock)
  point_at(dock_center(dock), dock)
}

// A drag that leaves a dock starts the run there, whichever was chosen before.
pub fn point_at(at: Vec2, dock: Site?) {
  (@pointer, @target) = (at, dock)
  if @is_pressing and dock != @pressed { @start = @pressed }
}

// A drag makes a run only if it ends on another dock.
pub fn end_drag() {
  if @target is some(dock) { choose(dock) }
  cancel()
}

// The press has turned out to be part of a pinch, so it chooses nothing.
pub fn forget_press() {
  if @start == @pressed { @start = none }
  @pressed = none
}

pub fn cancel() { (@start, @pressed) = (none, none) }

pub fn shapes(time: F32) -> List<Shape> {
  from = @start else return []
  if @target is some(to) and river.run_between(from, to) is some(route) {
    return run_marks(route, time)
  }

  loose_marks(from, @pointer)
}
