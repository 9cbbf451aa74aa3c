// Where the watcher is looking.
import extra/gestures { Motion }
import ./lens { Lens }

pub var lens = Lens {}

pub fn resize(width: F64, height: F64) {
  if width != @lens.width or height != @lens.height { @lens.resize(width, height) }
}

pub fn move(motion: Motion) { @lens.follow(motion) }

pub fn zoom_by(scale: F64) {
  move(Motion { x: @lens.width / 2.0, y: @lens.height / 2.0, scale })
}
