// Barges and the boats that move them.
import shading { srgb, vec2 }
import ../rules/tow { Barge }
import ../scene/layout { barge_length, barge_width, boat_length }
import ../scene/pose { Pose }
import ./docks { dock_color }
import ./shapes { Shape, disc, slab }

const fender = srgb(0x1c2126)
const deck = srgb(0xb8372c)
const cabin = srgb(0xffffff)
const glass = srgb(0x27465c)

pub fn barge_shape(barge: Barge, pose: Pose) -> Shape {
  // No two coats of paint have weathered alike.
  weathering = 0.8 + shading.random(barge.id) * 0.25
  size = vec2(barge_length, barge_width) - 0.8
  Shape { pose, size, color: dock_color(barge.dock) * weathering, height: 1.4, finish: :hopper }
}

pub fn towboat_shapes(pose: Pose) -> List<Shape> {
  [
    Shape { pose, size: vec2(boat_length, 8.4), color: fender, rounding: 2, height: 2.6 },
    Shape { pose, size: vec2(boat_length - 1.4, 7), color: deck, rounding: 1.6 },
    slab(pose.moved(0.4, 0), 11.4, 5.2, cabin),
    slab(pose.moved(3.6, 0), 3.9, 4.4, glass),
    slab(pose.moved(3.4, 0), 2.9, 3.6, cabin),
    disc(pose.moved(-3.9, -1.3).at, 0.8, fender),
    disc(pose.moved(-3.9, 1.3).at, 0.8, fender),
  ]
}
