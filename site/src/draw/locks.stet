// A lock: a weir from bank to bank, with one chamber or two in the middle of it.
import shading { Vec2, srgb, vec2 }
import ../scene/course { site_pose }
import ../scene/layout { half_width }
import ../scene/narrows { Chamber, Narrows }
import ../scene/pose { Pose }
import ./docks { concrete, steel }
import ./shapes { Shape, house, line, slab }
import ./terrain { channel, foam, shallows }

const wall_width: F32 = 5
const door_paint = srgb(0x3a2a22)
const slate = srgb(0x66707c)

pub fn lock_shapes(lock: Narrows) -> List<Shape> {
  (upbound, downbound) = (lock.channel_pose(true), lock.channel_pose(false))
  walls = [upbound, downbound].map(
    pose => slab(pose, lock.size.x + 2, lock.size.y + wall_width * 2, concrete)
  )

  weir(lock, 1)
    + weir(lock, -1)
    + walls
    + chamber_shapes(lock.upbound, upbound, lock.size)
    + chamber_shapes(lock.downbound, downbound, lock.size)
}

// The weir on one side of the chambers, with the keeper's house at its end.
fn weir(lock: Narrows, side: F32) -> List<Shape> {
  pose = site_pose(lock.site)
  (inner, outer) = (lock.spread + lock.size.y / 2, half_width(lock.site))
  middle = side * (inner + outer) / 2
  var shapes: List<Shape> = [
    Shape {
      pose: pose.moved(-12, middle),
      size: vec2(24, outer - inner),
      color: foam,
      finish: :rapids,
    },
    slab(pose.moved(0, middle), 4, outer - inner, steel, height: 1.5),
  ]

  var pier = outer - 10
  while pier > inner {
    shapes.push(slab(pose.moved(-1, side * pier), 10, 2.2, concrete, height: 1.5))
    pier -= 9
  }

  shapes + [
    Shape {
      ..slab(pose.moved(-4, side * (outer + 8)), 44, 24, concrete, height: 1.5),
      rounding: 3,
    },
    house(pose.moved(-4, side * (outer + 10)), 18, 11, slate),
  ]
}

// The water pales as it rises.
fn chamber_shapes(chamber: Chamber, pose: Pose, size: Vec2) -> List<Shape> {
  color = (channel * 0.7).mix(shallows, chamber.level * 0.6)
  water = Shape { pose, size: size + vec2(2.5, 0), color, finish: :pool }
  [water]
    + doors(pose.moved(-size.x / 2, 0), size.y, chamber.lower_door)
    + doors(pose.moved(size.x / 2 - 1, 0), size.y, chamber.upper_door)
}

// A door's two leaves meet in a point that faces upstream, and slide into the walls to open.
fn doors(sill: Pose, width: F32, openness: F32) -> List<Shape> {
  [width / 2 + 1, -width / 2 - 1].map(side => {
    post = sill.moved(0, side).at
    line(post, sill.moved(1.2, 0).at.mix(post, openness), 2.6, door_paint)
  })
}
