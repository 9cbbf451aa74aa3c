// Everything that's built, grows or floats is drawn from one kind of shape: a box with rounded
// corners, whose finish says how its top is shaded.
import gpu
import graphics { RenderPass }
import shading { Rgb, Rgba, Vec2, abs, mix, noise, rgb, sign, sin, smoothstep, vec2 }
import ../scene/pose { Pose }
import ./ink { box_distance, coverage, shadow_slant }
import ./tint { Tint }

const shadow = rgb(0.004, 0.012, 0.025)

pub type Finish = flat | hopper | gable | dome | leaves | pool | rapids | spray | ring

// `height` sets the length of its shadow.
pub data Shape {
  pose: Pose,
  size: Vec2,
  color: Rgb,
  rounding: F32 = 0.6,
  height: F32 = 0,
  finish: Finish = :flat,
  opacity: F32 = 1,
}

pub fn slab(pose: Pose, length: F32, width: F32, color: Rgb, height: F32 = 0) -> Shape {
  Shape { pose, size: vec2(length, width), color, height }
}

pub fn house(pose: Pose, length: F32, width: F32, color: Rgb) -> Shape {
  Shape { pose, size: vec2(length, width), color, height: 3, finish: :gable }
}

pub fn disc(at: Vec2, radius: F32, color: Rgb, finish: Finish = :flat, height: F32 = 0) -> Shape {
  Shape { pose: Pose { at }, size: vec2(2, 2) * radius, color, rounding: radius, height, finish }
}

pub fn line(from: Vec2, to: Vec2, width: F32, color: Rgb, height: F32 = 0) -> Shape {
  size = vec2((to - from).length() + width, width)
  Shape { pose: Pose.between(from, to), size, color, rounding: width / 2, height }
}

// The shadows are all drawn first, so that none falls on a shape of the same layer. Only leaves
// take the tint.
pub fn draw_layer(
  edit pass: RenderPass,
  shapes: gpu.Buffer<Shape>,
  time: F32,
  pixel_size: F32,
  tint: Tint = Tint {},
) {
  pass.draw_quads(
    shapes,
    :alpha,
    shape => shape.pose.quad((shape.size + shape.height * 2 + 3) * sign(shape.height)),
    (pixel, shape) => shape.shadow_at(pixel.position_2d(), pixel_size),
  )
  pass.draw_quads(
    shapes,
    :alpha,
    shape => shape.pose.quad(shape.size + pixel_size * 2),
    (pixel, shape) => shape.color_at(pixel.position_2d(), tint, time, pixel_size),
  )
}

pub fn Shape.distance(self, at: Vec2) -> F32 { box_distance(@pose.offset_of(at), @size, @rounding) }

fn Shape.shadow_at(self, at: Vec2, pixel_size: F32) -> Rgba {
  throw = shadow_slant * @height
  distance = min(@distance(at - throw), @distance(at - throw / 2))
  shadow.with_alpha(coverage(distance, pixel_size + 0.8) * 0.48 * @opacity)
}

fn Shape.color_at(self, at: Vec2, tint: Tint, time: F32, pixel_size: F32) -> Rgba {
  offset = @pose.offset_of(at)
  sunward = (@pose.at - at).dot(shadow_slant) / @size.x
  var distance = @distance(at), color = @color, light: F32 = 1, opacity = @opacity
  match @finish {
    :flat => {}
    :ring => distance = abs(distance + 1.2) - 1.2
    :hopper => light = hopper_light(offset, distance, pixel_size)
    :gable => {
      shaded_side = sign(@pose.right().dot(shadow_slant))
      light = 1 - coverage(-offset.y * shaded_side, pixel_size) * 0.4
    }
    :dome => light = 0.8 + sunward * 0.7 - coverage(offset.length() - 1, pixel_size) * 0.35
    :leaves => {
      color = color.mix(tint.on(color), 0.7)
      clumps = noise(at * 0.55)
      distance += clumps * 1.6
      light = 0.8 + sunward * 1.1 + clumps * 0.35
    }
    :pool => {
      wall_shadow = coverage(-@distance(at - shadow_slant * 3.5), pixel_size + 1)
      light = (0.8 + noise(at * vec2(0.15, 0.35) + time * 0.5) * 0.3) * (1 - wall_shadow * 0.45)
    }
    :spray =>
      opacity *= smoothstep(0.1, 1, noise(at * 0.6) * 0.7 + 0.3 - offset.length() * 1.8 / @size.x)
    :rapids => {
      churn = noise(vec2(offset.x * 0.16 + time * 2.2, offset.y * 0.7))
      opacity *= smoothstep(0.05, 1.15, offset.x / @size.x + churn * 0.65)
    }
  }

  (color * light).with_alpha(coverage(distance, pixel_size) * opacity)
}

// A barge has a darker deck around a row of ribbed covers. From afar it's just a tile of color.
fn hopper_light(offset: Vec2, distance: F32, pixel_size: F32) -> F32 {
  covers = 1 - smoothstep(0.5, 1, sin(offset.x * 2.9 + 1.57)) * 0.25 - abs(offset.y) * 0.05
  detailed = mix(0.42, covers, coverage(distance + 0.8, pixel_size))
  mix(detailed, 0.95, smoothstep(0.5, 1.6, pixel_size))
}
