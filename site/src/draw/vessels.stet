// Barges and the boats that move them.
import shading { srgb, vec2 }
import ../rules/tow { Barge }
import ../scene/layout { barge_length, barge_width, boat_length }
import ../scene/pose { Pose }
import ../scene/scene { Scene }
import ../scene/tugs { tug_length }
import ../scene/wake { Puff }
import ./docks { dock_color }
import ./shapes { Shape, disc, slab }
import ./terrain { foam }

const fender = srgb(0x1c2126)
const deck = srgb(0xb8372c)
const cabin = srgb(0xffffff)
const glass = srgb(0x27465c)

pub fn vessel_shapes(scene: Scene) -> List<Shape> {
  var shapes = scene.wake.puffs.map(puff_shape)
  for tug in scene.tugs { shapes += tug_shapes(tug.glide.pose) }
  for barge, floating in scene.flotilla.barges {
    shapes.push(barge_shape(barge, floating.glide.pose))
  }

  for _, towboat in scene.towboats { shapes += towboat_shapes(towboat.pose) }

  shapes
}

fn barge_shape(barge: Barge, pose: Pose) -> Shape {
  // No two coats of paint have weathered alike.
  weathering = 0.8 + shading.random(barge.id) * 0.25
  size = vec2(barge_length, barge_width) - 0.8
  Shape { pose, size, color: dock_color(barge.dock) * weathering, height: 1.4, finish: :hopper }
}

fn towboat_shapes(pose: Pose) -> List<Shape> {
  [
    Shape { pose, size: vec2(boat_length, 8.4), color: fender, rounding: 2, height: 2.6 },
    Shape { pose, size: vec2(boat_length - 1.4, 7), color: deck, rounding: 1.6 },
    slab(pose.moved(0.4, 0), 11.4, 5.2, cabin),
    slab(pose.moved(3.6, 0), 3.9, 4.4, glass),
    slab(pose.moved(3.4, 0), 2.9, 3.6, cabin),
    disc(pose.moved(-3.9, -1.3).at, 0.8, fender),
    disc(pose.moved(-3.9, 1.3).at, 0.8, fender),
  ]
}

fn tug_shapes(pose: Pose) -> List<Shape> {
  [
    Shape { pose, size: vec2(tug_length, 6), color: fender, rounding: 2.8, height: 1.6 },
    Shape { pose, size: vec2(tug_length - 1.4, 4.6), color: deck, rounding: 2.2 },
    slab(pose, 3.8, 3, cabin),
  ]
}

fn puff_shape(puff: Puff) -> Shape {
  radius = (4.5 + puff.age * 9) * puff.strength
  Shape {
    ..disc(puff.at, radius, foam, finish: :spray),
    opacity: (1 - puff.age).powi(2) * 0.45 * puff.strength,
  }
}
