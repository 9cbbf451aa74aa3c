// Barges and the boats that move them.
import shading { vec2 }
import ../rules/tow { Barge }
import ../scene/layout { barge_length, barge_width }
import ../scene/pose { Pose }
import ./docks { dock_color }
import ./shapes { Shape }

pub fn barge_shape(barge: Barge, pose: Pose) -> Shape {
  // No two coats of paint have weathered alike.
  weathering = 0.8 + shading.random(barge.id) * 0.25
  size = vec2(barge_length, barge_width) - 0.8
  Shape { pose, size, color: dock_color(barge.dock) * weathering, height: 1.4, finish: :hopper }
}
