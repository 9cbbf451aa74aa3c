// Where the watcher is looking.
import shading { Vec2 }
import extra/gestures { Motion }
import ./game
import ./lens { Lens }

const riding_scale = 3.5

pub var lens = Lens {}

// The towboat that the camera rides along with, and the scale that it's easing toward.
pub var followed: Text? = none
var wanted_scale = 1.0

pub fn resize(width: F64, height: F64) {
  if width != @lens.width or height != @lens.height { @lens.resize(width, height) }
}

// Panning lets go of a towboat, and so does zooming all the way out.
pub fn move(motion: Motion) {
  @lens.follow(motion)
  @wanted_scale = @lens.zoom.scale
  if motion.scale == 1.0 or @wanted_scale == 1.0 { @followed = none }
}

pub fn zoom_by(scale: F64) {
  move(Motion { x: @lens.width / 2.0, y: @lens.height / 2.0, scale })
}

// A scale of 0 goes all the way out, and so this lets go of a towboat too.
pub fn show_all() { zoom_by(0.0) }

pub fn close_in(center: Vec2) {
  @followed = none
  @lens.close_in(center)
}

pub fn follow(name: Str) {
  @followed = name
  @wanted_scale = max(@lens.zoom.scale, riding_scale)
}

pub fn advance(seconds: F64) {
  name = @followed else return
  if game.world.tow_center(name) is some(center) {
    @lens.ease_toward(center, @wanted_scale, 1.0 - (-seconds * 2.5).exp())
  } else {
    @followed = none
  }
}
